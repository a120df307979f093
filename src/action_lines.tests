// Writes lines of an actions file, for tests. Times are in seconds after 09:00 UTC.
import ./feed_lines { laptop, moment }

// Ann is given 200 MB, just after the feed's second line.
pub const video_call = `{"at":"2027-01-07T09:01:00Z","after_line":2,"action":"extend",`
  + `"mac":"aa:bb:cc:00:00:01","user":"ann","bytes":200000000,"by":"desk1","note":"video call"}`
  + "\n"

// Ann's 2 GB are taken back, just after the same line.
pub const meant_200 = `{"at":"2027-01-07T09:01:00Z","after_line":2,"action":"take_back",`
  + `"mac":"aa:bb:cc:00:00:01","user":"ann","bytes":2000000000,"by":"desk1","note":"meant 200"}`
  + "\n"

// The start of a line, as a crash could leave it.
pub const torn = `{"at":"2027-01-07T09:0`

// Turns the line for an extension into the line that takes it back.
pub fn taken_back(extension: Str) -> Text { extension.replace(`"extend"`, `"take_back"`) }

// With no bytes, it's an ending.
pub fn saved(
  second: Int,
  after_line: Int,
  bytes: Int?,
  mac: Str = laptop,
  user: Str? = "ann",
  by: Str = "desk1",
) -> Text {
  at = "{moment(second)}".replace(".000", "")
  kind = if bytes is none { "end" } else { "extend" }
  guest = if user is some(name) { ",\"user\":\"{name}\"" } else { "" }
  amount = if bytes is some(count) { ",\"bytes\":{count}" } else { "" }
  "\{\"at\":\"{at}\",\"after_line\":{after_line},\"action\":\"{kind}\",\"mac\":\"{mac}\""
    + "{guest}{amount},\"by\":\"{by}\"}\n"
}
