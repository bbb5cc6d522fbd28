// One physical copy of a section's part. The API calls it a copy, which is a reserved word here.
import json { Json }
import server/store
import ./edition { Edition }
import ./name { Name }
import ./score { Score, Section }
import ./sheet { Sheet }

pub type Booklet {
  pub readonly label: Name,
  pub readonly edition_id: Text,
  pub readonly section: Section,
  pub readonly sheets: List<Sheet>,
}

pub Booklet is store.Row

pub fn Booklet.new(label: Name, edition_id: Str, printed: Edition, has_old_marks: Bool) -> Booklet {
  claim result.section == printed.section and result.sheets.map(it => it.page) == printed.pages
  claim every sheet in result.sheets { sheet.pencil is not :copied(_) }

  sheets = printed.pages.map(page => Sheet(page, has_old_marks))
  Booklet { label, edition_id, section: printed.section, sheets }
}

pub type Standing = ready | stale | unfinished
pub Standing is Json

pub fn Booklet.standing(self, bowings: Score) -> Standing {
  claim (result is :ready) == every sheet in @sheets { sheet.status(bowings, @section) is :done }
  claim (result is :stale) == any sheet in @sheets { sheet.is_stale(bowings, @section) }

  if @sheets.any(sheet => sheet.is_stale(bowings, @section)) { return :stale }
  if @sheets.all(sheet => sheet.status(bowings, @section) is :done) { :ready } else { :unfinished }
}
