// Lemmas for the claims in needs.stet.
part of needs

spec fn charged_so_far(book: [Movement], job_ids: [Int?], done: [Int?]) -> Int {
  job_ids.sum(job_id => if done.has(job_id) { max(surplus(book, job_id), 0) } else { 0 })
}

spec fn unexplained_so_far(book: [Movement], job_ids: [Int?], done: [Int?]) -> Int {
  job_ids.sum(job_id => if done.has(job_id) { max(-surplus(book, job_id), 0) } else { 0 })
}

proof fn one_more_job(book: [Movement], job_ids: [Int?], done: [Int?], job_id: Int?) {
  require every later in 0..job_ids.size { not job_ids[..later].has(job_ids[later]) }
  require not done.has(job_id)

  claim charged_so_far(book, job_ids, done + [job_id])
    == charged_so_far(book, job_ids, done)
      + if job_ids.has(job_id) { max(surplus(book, job_id), 0) } else { 0 }

  claim unexplained_so_far(book, job_ids, done + [job_id])
    == unexplained_so_far(book, job_ids, done)
      + if job_ids.has(job_id) { max(-surplus(book, job_id), 0) } else { 0 }

  if job_ids.size > 0 {
    one_more_job(book, job_ids[..job_ids.size - 1], done, job_id)
  }
}

proof fn lent_job_by_job(transfers: [Transfer], job_ids: [Int?]) {
  require every later in 0..job_ids.size { not job_ids[..later].has(job_ids[later]) }

  claim lent_from(transfers, job_ids)
    == transfers
      .filter(transfer => job_ids.has(transfer.issue.job_id))
      .sum(transfer => transfer.quantity)

  if job_ids.size > 0 { lent_job_by_job(transfers, job_ids[..job_ids.size - 1]) }
}

proof fn borrowed_job_by_job(transfers: [Transfer], job_ids: [Int?]) {
  require every later in 0..job_ids.size { not job_ids[..later].has(job_ids[later]) }

  claim borrowed_by(transfers, job_ids)
    == transfers
      .filter(transfer => job_ids.has(transfer.install.job_id))
      .sum(transfer => transfer.quantity)

  if job_ids.size > 0 { borrowed_job_by_job(transfers, job_ids[..job_ids.size - 1]) }
}
