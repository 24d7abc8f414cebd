import system { FakeDisk, FakeEnv }
import server/saved_state_disk

const token = "press-0123456789abcdef"

with Fs, Disk, FileInfo, FileControl = FakeDisk.new()
with Env = FakeEnv { vars: Map.of_pairs([("METERS", "press:{token}")]) }

test "a meter is told that the store is down if its minute can't be read from the disk" {
  var opened = saved_state_disk.open_in(database, "data")
  opened.fail_reads("press")
  with saved_state.Store = edit opened {
    meters = config.tokens_from_env("METERS")
    expect answer("{token} 600 60 91.5 ok", meters) == "ERR down 600 60"
  }
}
