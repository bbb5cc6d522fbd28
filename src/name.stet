// What people call an orchestra, a piece, an edition, a copy or a player.
pub type Name = Text
  where not it.is_blank() and it.char_count() <= 120, "must have 1 to 120 characters"
