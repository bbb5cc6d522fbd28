// The routes for the pieces that an orchestra is preparing.
import json { Json }
import time
import server/http { Created, Reply, Request, Response, SignedIn }
import server/verbs { Verbs }
import ./name { Name }
import ./score { Measure }
import ./state { database, Piece }
import ./strict { NoBody }

pub fn add_routes(edit router: http.Router<Text>) {
  router.write("POST /orchestras/:orchestra_id/pieces", add)
  router.read("GET /orchestras/:orchestra_id/pieces", list)
  router.write("PATCH /orchestras/:orchestra_id/pieces/:piece_id", amend)
  router.write("DELETE /orchestras/:orchestra_id/pieces/:piece_id", remove)
}

data PieceView is Json { id: Text, title: Text, first_rehearsal: time.Date, measures: Int }

fn piece_view(id: Str, piece: Piece) -> PieceView {
  PieceView {
    id,
    title: piece.title,
    first_rehearsal: piece.first_rehearsal,
    measures: piece.measures,
  }
}

data NewPiece is Json { title: Name, first_rehearsal: time.Date, measures: Measure }

fn add(caller: SignedIn<Text>, request: Request, orchestra_id: Str, new: NewPiece) -> Response {
  database.write(request, caller, (state, tx) => {
    id = tx.new_id()
    piece = Piece { title: new.title, first_rehearsal: new.first_rehearsal, measures: new.measures }
    state.add_piece(state.writer(tx, orchestra_id), id, piece)
    Created(piece_view(id, piece)).respond()
  })
}

data PieceList is Json { pieces: List<PieceView> }

fn list(caller: SignedIn<Text>, request: Request, orchestra_id: Str) -> PieceList {
  database.read(request, state => {
    pieces = state.pieces_by_rehearsal(state.reader(caller, orchestra_id))
    PieceList { pieces: pieces.map(((id, piece)) => piece_view(id, piece)) }
  })
}

data Amendment is Json { title: Name?, first_rehearsal: time.Date? }

fn amend(
  caller: SignedIn<Text>,
  request: Request,
  orchestra_id: Str,
  piece_id: Str,
  amendment: Amendment,
) -> Response {
  database.write(request, caller, (state, tx) => {
    viewer = state.writer(tx, orchestra_id)
    piece = state.amend_piece(viewer, piece_id, amendment.title, amendment.first_rehearsal)
    http.json_of(200, piece_view(piece_id, piece))
  })
}

fn remove(
  caller: SignedIn<Text>,
  request: Request,
  orchestra_id: Str,
  piece_id: Str,
  _: NoBody,
) -> Response {
  database.write(request, caller, (state, tx) => {
    state.remove_piece(state.writer(tx, orchestra_id), piece_id)
    http.empty(204)
  })
}
