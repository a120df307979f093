// Writes lines of an actions file, for tests. Times are in seconds after 09:00 UTC.
import ./feed_lines { laptop, moment }

// Ann is given 200 MB, just after the feed's second line.
pub const video_call = `{"at":"2027-01-07T09:01:00Z","after_line":2,"action":"extend",`
  + `"mac":"aa:bb:cc:00:00:01","user":"ann","bytes":200000000,"by":"desk1","note":"video call"}`
  + "\n"

// With no bytes, it's an ending.
pub fn saved(
  second: Int,
  after_line: Int,
  bytes: Int?,
  mac: Str = laptop,
  user: Str? = "ann",
  by: Str = "desk1",
) -> Text {
  at = "{moment(second)}".replace(".000", "")
  kind = if bytes is none { "end" } else { "extend" }
  guest = if user is some(name) { ",\"user\":\"{name}\"" } else { "" }
  amount = if bytes is some(count) { ",\"bytes\":{count}" } else { "" }
  "\{\"at\":\"{at}\",\"after_line\":{after_line},\"action\":\"{kind}\",\"mac\":\"{mac}\""
    + "{guest}{amount},\"by\":\"{by}\"}\n"
}
