// Proves that what a person reads depends only on the orchestras in which they have a seat. The
// tables are private, and apart from `orchestras_of`, which has its own claim, each function that
// reads them for a route takes a Viewer. Add a claim here for each new one.
part of state

type Outcome<T> = replied(T) | refused(error.Error)

fn outcome<T>(ask: fn() -> T fails error.Error) -> Outcome<T> {
  :replied(ask() catch refusal { return :refused(refusal) })
}

// Someone without a seat gets no Viewer, and the same refusal whatever the orchestra has, or if
// there's none.
pub fn outsider_is_told_nothing(
  state: State,
  caller: SignedIn<Text>,
  orchestra_id: Str,
) -> ProofOnly<Bool> fails nothing {
  claim result

  seat = state.seats.get((orchestra_id, caller.id))
  viewer = state.reader(caller, orchestra_id) catch refusal {
    return proof_only(seat is none and identical(refusal, error.not_found()))
  }

  proof_only(
    seat == viewer.seat and viewer.orchestra_id == orchestra_id and viewer.person_id == caller.id
  )
}

spec fn State.agrees_on(self, other: State, orchestra_id: Str) -> Bool {
  (every key: (Text, Text) {
    if key.0 == orchestra_id {
      identical(@seats.row(key), other.seats.row(key))
        and identical(@pieces.row(key), other.pieces.row(key))
        and identical(@scores.row(key), other.scores.row(key))
    }
  })
    and every key: InPiece {
      if key.0 == orchestra_id {
        identical(@editions.row(key), other.editions.row(key))
          and identical(@booklets.row(key), other.booklets.row(key))
      }
    }
}

// ## A seat in one orchestra shows nothing of another, even by a refusal or by an order

pub proof fn other_orchestras_change_no_row(
  one: State,
  other: State,
  viewer: Viewer,
  id: Str,
  named: CopyId,
) {
  require one.agrees_on(other, viewer.orchestra_id)

  claim identical(outcome(() => one.piece(viewer, id)), outcome(() => other.piece(viewer, id)))
  claim identical(outcome(() => one.score(viewer, id)), outcome(() => other.score(viewer, id)))
  claim identical(
    outcome(() => one.edition(viewer, named.piece_id, id)),
    outcome(() => other.edition(viewer, named.piece_id, id)),
  )
  claim identical(
    outcome(() => one.booklet(viewer, named)),
    outcome(() => other.booklet(viewer, named)),
  )
}

pub proof fn other_orchestras_change_no_list(
  one: State,
  other: State,
  viewer: Viewer,
  id: Str,
  only: Str?,
) {
  require one.agrees_on(other, viewer.orchestra_id)

  claim identical(one.people(viewer), other.people(viewer)) by {
    same_members_sorted(one.people(viewer), other.people(viewer), (a, b) => a.0 < b.0)
  }

  claim identical(one.booklets_of(viewer, id), other.booklets_of(viewer, id)) by {
    same_members_sorted(
      one.booklets_of(viewer, id),
      other.booklets_of(viewer, id),
      (a, b) => a.0.copy_id < b.0.copy_id,
    )
  }

  claim identical(one.copies_held_by(viewer, id), other.copies_held_by(viewer, id)) by {
    same_members_sorted(
      one.copies_held_by(viewer, id),
      other.copies_held_by(viewer, id),
      (a, b) => (a.piece_id, a.copy_id) < (b.piece_id, b.copy_id),
    )
  }

  claim identical(
    outcome(() => one.editions_of(viewer, id)),
    outcome(() => other.editions_of(viewer, id)),
  ) by {
    if one.editions_of(viewer, id) returns first and other.editions_of(viewer, id) returns second {
      same_members_sorted(first, second, (a, b) => a.0 < b.0)
    }
  }

  claim identical(
    outcome(() => one.pieces_by_rehearsal(viewer, only)),
    outcome(() => other.pieces_by_rehearsal(viewer, only)),
  ) by {
    if one.pieces_by_rehearsal(viewer, only) returns first
        and other.pieces_by_rehearsal(viewer, only) returns second {
      same_members_sorted(
        first,
        second,
        (a, b) => (a.1.first_rehearsal, a.0) < (b.1.first_rehearsal, b.0),
      )
    }
  }
}
