import random
import system { FakeLog, FakeStdout }

test "the demo prints the file after each edit" {
  var stdout = FakeStdout.new()
  code = with Console = edit stdout, Log = FakeLog.new() { main() }
  expect code == 0
  expect stdout.out.utf8_lossy().lines() == [
    "at first          HHH.IIIIIIIILL..VVVVVVVVVVVVVVVV",
    "grow the header   HHHHIIIIIIIILL..VVVVVVVVVVVVVVVV",
    "insert a flag     HHHHIIIIIIIIFLL.VVVVVVVVVVVVVVVV",
    "  moved labels from 12 to 13",
    "grow the header   HHHHH...IIIIIIIIFLL.............VVVVVVVVVVVVVVVV",
    "  moved vertices from 16 to 32",
    "  moved index, flag, labels from 4 to 8",
    "remove the index  HHHHHFLL........VVVVVVVVVVVVVVVV",
    "  moved flag, labels from 16 to 5",
    "  moved vertices from 32 to 16",
    "offset 6 is byte 0 of labels",
    "offset 10 is padding before vertices",
    "offset 40 is outside the file",
  ]
}

data Section { alignment: Int, contents: List<u8> }

fn written_afresh(sections: [Section]) -> List<u8> {
  var bytes = List<u8>()
  for section in sections {
    while bytes.size % section.alignment != 0 { bytes.push(filler) }
    bytes.extend(section.contents)
  }

  bytes
}

test "an edited file is the same as one written afresh, padding included" {
  var rng = random.new(each(0..50)), file = File.new(), sections = List<Section>()
  for _ in 0..300 {
    contents = List.filled_by(rng.below(12), _ => u8('a' + rng.below(26)))
    if sections.is_empty() or rng.below(5) < 2 {
      index = rng.below(sections.size + 1)
      alignment = 1 << rng.below(7)
      _ = file.insert(index, "section", alignment, contents)
      sections.insert(index, Section { alignment, contents })
    } else if rng.below(2) == 0 {
      index = rng.below(sections.size)
      _ = file.rewrite(index, contents)
      sections[index].contents = contents
    } else {
      index = rng.below(sections.size)
      _ = file.remove(index)
      _ = sections.remove(index)
    }

    expect file.bytes == written_afresh(sections)
  }
}
