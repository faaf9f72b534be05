// The attendants' server, which has the stickers that were scanned on their rounds.
import json { Json }
import web
import ./feed { Name }
import ./scans { Scan }
import ./seals
import ./stickers { Replacement }
import ./timeline { Window }

pub type Attendants { api: web.Client }

pub fn connect() -> Attendants {
  Attendants { api: feed.with_retries(web.from_env(url: "SCANS_URL", bearer: "SCANS_TOKEN")) }
}

data ScanReply is Json {
  sticker: Name,
  space: Name,
  at: Moment,
  wide: Bool?,
  seal: Name?,
  seal_broken: Bool?,
  replaces: Name?,
}

// Returns the scans in the window, each with its bike's newest sticker, and with no break that's
// only a repeat. Any others that the server sends are dropped, since there are no sensor readings
// to go with them.
pub fn Attendants.scans(self, window: Window, flicker: Duration) -> List<Scan> {
  claim if succeeds {
    feed.for_each_item<ScanReply> returned _
      and stickers.use_newest returned _
      and seals.drop_repeated_breaks returned _
  }

  claim if succeeds {
    every scan in result { window.start <= scan.at <= window.end }
  }

  var found = List<Scan>(), replacements = List<Replacement>()
  feed.for_each_item<ScanReply>(@api, "/scans", window, scan => {
    if window.start <= scan.at <= window.end {
      if scan.replaces is some(old_sticker) {
        replacements.push(Replacement { old_sticker, new_sticker: scan.sticker, at: scan.at })
      }

      found.push(Scan {
        sticker: scan.sticker,
        space: scan.space,
        at: scan.at,
        is_wide: scan.wide == true,
        seal: scan.seal.map(number => Frozen.of<Text>(number)),
        is_seal_broken: scan.seal_broken == true,
      })
    }
  })

  stickers.use_newest(edit found, replacements)
  found.sort_by(scan => scan.at)
  seals.drop_repeated_breaks(edit found, flicker)
  found
}
