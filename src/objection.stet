// What's wrong with a roll, as whoever unwinds it sees it. The floor adds where that was.
pub data Objection { problem: Text }

pub fn stray_blank() -> Objection {
  Objection { problem: "there's a blank before the roll's last label" }
}
