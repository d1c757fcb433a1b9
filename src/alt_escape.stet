// A terminal sends a key with Alt as Esc and then that key. If it were read as Esc, it would close
// a dialog, and the rest of the typing would be commands. term_ui reads every such key as Alt,
// apart from Alt-Esc, so this drops that one from the input.
import screen_io { ScreenIo }

pub data WithoutAltEscape {}

pub WithoutAltEscape is ScreenIo {
  forward size, palette, is_full_screen, hold, release, draw, write, wait_for_resize, suspend

  fn read(self, max_bytes: Size) -> ScreenIo.read {
    input = ScreenIo.read(max_bytes)
    if input is :bytes(bytes) { :bytes(without_alt_escape(bytes)) } else { input }
  }
}

fn without_alt_escape(bytes: [u8]) -> List<u8> {
  var kept = List<u8>(), at = 0
  while at < bytes.size {
    // With [ or O after it, the second Esc begins a key such as an arrow.
    if bytes[at..].starts_with("\x1b\x1b") and bytes.get(at + 2) is not some('[' | 'O') {
      at += 2
    } else {
      kept.push(bytes[at])
      at += 1
    }
  }

  kept
}

expect without_alt_escape("a\x1b\x1bb\x1b\x1b[D\x1b") == "ab\x1b\x1b[D\x1b"
