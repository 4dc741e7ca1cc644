// What a change to the evidence has to record about who made it, and when.
part of state

fn are_studies_signed(before: State, after: State, tx: Tx) -> Bool {
  name = before.people.get(tx.user_id)?.name
  after.studies.all_changes(before.studies, (id, _, now) => {
    study = now else return true
    study.reviewer == name
      and if before.last_saved_at(id) is some(last) and last >= tx.now {
        study.saved_at?.ms() == last.ms() + 1
      } else {
        study.saved_at == tx.now
      }
  })
}

// Otherwise a copy's `saved_at` couldn't show whether the study has changed since.
fn are_studies_newer(before: State, after: State) -> Bool {
  after.studies.all_changes(before.studies, (id, _, _) => keeps_versions_apart(before, after, id))
    and after.removed_studies.all_changes(
      before.removed_studies,
      (id, _, _) => keeps_versions_apart(before, after, id),
    )
}

// The id's last time is never lost or set back, and a study that's saved gets a later one.
fn keeps_versions_apart(before: State, after: State, id: Code) -> Bool {
  earlier = before.last_saved_at(id) else return true
  later = after.last_saved_at(id) else return false
  is_saved = after.studies.has(id) and after.studies.get(id) != before.studies.get(id)
  if is_saved { earlier < later } else { earlier == later }
}

fn are_links_dated(before: State, after: State, tx: Tx) -> Bool {
  after.links.all_changes(before.links, (key, _, _) => keeps_link_times(before, after, key, tx.now))
    and after.unlinked.all_changes(before.unlinked, (_, was, now) => {
      was is not some(earlier) or (now is some(later) and earlier <= later)
    })
}

// A link that's added has the time. One that's removed leaves a time that's no earlier than that,
// its own or its study's, so that no change is hidden from `needs_recount`.
fn keeps_link_times(before: State, after: State, key: LinkKey, now: Moment) -> Bool {
  (claim_id, market, _, study) = key
  removed = before.links.get(key) else return after.links.get(key)?.linked_at == now
  left = after.unlinked.get((claim_id, market)) else return false
  not after.links.has(key)
    and now <= left
    and removed.linked_at <= left
    and (before.studies.get(study)?.saved_at is not some(saved_at) or saved_at <= left)
}
