// Lines of an actions file, for tests.

// Ann is given 200 MB, just after the feed's second line.
pub const video_call = `{"at":"2027-01-07T09:01:00Z","after_line":2,"action":"extend",`
  + `"mac":"aa:bb:cc:00:00:01","user":"ann","bytes":200000000,"by":"desk1","note":"video call"}`
  + "\n"
