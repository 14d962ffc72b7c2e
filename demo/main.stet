// A small card goes through each kind of merge, and then has its sectors read back.

import ../flash { Flash, Geometry }
import ../hybridflash { Mapping }
import ../simulated { SimulatedFlash }

const blocks = 16
const pages = 4
const logs = 2

type Card = Mapping<blocks, pages, logs>

// Fills each of the sectors with one letter, and prints the merges that this causes.
fn write_all(edit card: Card, title: Str, sectors: [Int], letter: u8) {
  Console.print("{Char(letter)}: {title}")
  for sector in sectors {
    report = card.write(sector, [letter; 512])
    if report.merge is not none { Console.print("   sector {sector} {report}") }
  }
}

fn first_letters(card: Card, sector_count: Int) -> Text {
  var buffer = [u8(0); 512], letters = ""
  for sector in 0..sector_count {
    card.read(sector, edit buffer)
    if sector > 0 and sector % pages == 0 { letters.push(' ') }
    letters.push_char(Char(buffer[0]))
  }

  letters
}

fn main() {
  // The chip needs a block for each log, and one spare.
  geometry = Geometry { blocks: blocks + logs + 1, pages_per_block: pages, page_size: 512 }

  with Flash = SimulatedFlash(geometry) {
    var card = Card.format()
    write_all(edit card, "fill the card", List.filled_by(card.sector_count(), n => n), 'a')
    write_all(edit card, "rewrite a block in order", [4, 5, 6, 7], 'b')
    write_all(edit card, "rewrite most of a block", [8, 9, 10], 'c')
    write_all(edit card, "overwrite here and there", [1, 14, 19, 22, 2, 3, 2, 3, 17], 'd')
    Console.print("The first six blocks now read: {first_letters(card, 6 * pages)}")
  }
}
