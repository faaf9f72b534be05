// What the two servers have in common: how they're called, and how they send a long list.
import error
import json { Json }
import web
import ./timeline { Window }

// The name of an aisle, a space, a sticker or a seal.
pub type Name = Text where not it.is_blank(), "can't be blank"

// Every call only reads, so one that fails can be made again.
pub fn with_retries(api: web.Client) -> web.Client {
  web.Client { ..api, timeout: 30s, retry: web.Retry { max_attempts: 3 } }
}

data Page<T> { items: List<T>, next: Text? }
Page<T: Json> is Json

// Passes on each item of a list, and fails unless it reaches the list's end. A page that was left
// out could hold the very trip that clears a commuter.
pub fn for_each_item<T: Json + Owned>(
  api: web.Client,
  path: Url,
  window: Window,
  handle: fn(take T),
) {
  claim if succeeds {
    any web.Client.get_json<Page<T>>(_, _) returned page { page.next is none }
  }

  claim if succeeds { web.Client.get_json<Page<T>> never failed _ }

  query = path.add_query_param("from", "{window.start}").add_query_param("until", "{window.end}")
  var cursor: Text? = none
  var used = Set<Text>()
  loop {
    Page { items, next } = api.get_json<Page<T>>(query.add_query_param("cursor", cursor))
    for item in take items { handle(item) }

    following = next else return
    if used.has(following) { fail error.new(502, "its pages go round in a circle") }
    used.add(following)
    cursor = following
  }
}
