// Why each fate still names just its triangle's faces, once those are renumbered.

part of scraps

spec fn are_renumbered(fates: [Fate], before: [Fate], new_ids: [Size?]) -> Bool {
  fates.size <= before.size
    and every triangle, fate in fates { is_renumbered(fate, before[triangle], new_ids) }
}

spec fn is_renumbered(fate: Fate, before: Fate, new_ids: [Size?]) -> Bool {
  match before {
    :kept(face) => if new_ids.get(face) is some(some(id)) {
      fate == :kept(id)
    } else {
      fate is :dropped(:scrap)
    }
    :split(faces) => if fate is :split(ids) {
      ids.size > 0
        and (every id in ids {
          any face in faces { new_ids.get(face) == some(some(id)) }
        })
        and every face in faces { new_ids.get(face) is not some(some(id)) or has_face(ids, id) }
    } else {
      fate is :dropped(:scrap) and every face in faces { new_ids.get(face) is not some(some(_)) }
    }
    :dropped(_) => fate is :dropped(_)
  }
}

proof fn stay_accounted(rest: Remainder, new_ids: [Size?], is_scrap: [Bool], account: Ledger) {
  require new_ids.size == account.faces.size, rest.is_numbered_by(new_ids, is_scrap, account)
  require rest.fates.size == account.fates.size, are_renumbered(rest.fates, account.fates, new_ids)
  claim is_accounted(rest.fates, rest.sources)
}
