// What has happened to a contract's pieces.
import time { Date }
import ./amounts { Kg, kg_text }
import ./terms { Piece }

pub data Entry { date: Date, piece: Text, party: Text, outcome: Outcome }

pub type Outcome = completed | missed(short: Kg)

pub fn entry(piece: Piece, date: Date, take outcome: Outcome) -> Entry {
  Entry { date, piece: piece.name, party: piece.party, outcome }
}

pub fn Entry.is_missed_deadline(self) -> Bool {
  match @outcome {
    :missed(_) => true
    :completed => false
  }
}

pub fn Entry.sentence(self) -> Text {
  match @outcome {
    :completed => "{@party} finished delivering {@piece}"
    :missed(short) => "{@party} missed the deadline for {@piece}, {kg_text(short)} short"
  }
}
