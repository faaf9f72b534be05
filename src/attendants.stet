// The attendants' server, which has the stickers that were scanned on their rounds.
import json { Json }
import web
import ./feed { Name }
import ./scans { Scan }
import ./timeline { Window }

pub type Attendants { api: web.Client }

pub fn connect() -> Attendants {
  Attendants { api: feed.with_retries(web.from_env(url: "SCANS_URL", bearer: "SCANS_TOKEN")) }
}

data ScanReply is Json {
  sticker: Name,
  space: Name,
  at: Moment,
  wide: Bool?,
  seal: Name?,
  seal_broken: Bool?,
}

// Returns the scans in the window. Any others that the server sends are dropped, since there are
// no sensor readings to go with them.
pub fn Attendants.scans(self, window: Window) -> List<Scan> {
  claim if succeeds { feed.for_each_item<ScanReply> returned _ }
  claim if succeeds {
    every scan in result { window.start <= scan.at <= window.end }
  }

  var found = List<Scan>()
  feed.for_each_item<ScanReply>(@api, "/scans", window, scan => {
    if window.start <= scan.at <= window.end {
      found.push(Scan {
        sticker: scan.sticker,
        space: scan.space,
        at: scan.at,
        is_wide: scan.wide == true,
        seal: scan.seal.map(number => Frozen.of<Text>(number)),
        is_seal_broken: scan.seal_broken == true,
      })
    }
  })

  found
}
