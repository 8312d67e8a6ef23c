// The command line. The other tests that run the real main are in scenes/, by subject.
import server/scenarios { run_command }
import ./scenes/site { copy_once }

pub fn on_site(scene: fn()) { scenarios.run(main, autostart: false, scene) }

test "two rings can't share a history" with scenarios {
  on_site(() => {
    outcome = run_command("follow --history h a/t1 b/t1")
    expect outcome.exit_code == 2 and outcome.stderr.contains("two rings are named t1")
  })
}

test "a part size is a whole number from 1, in bytes or with K, M or G" with scenarios {
  on_site(() => {
    size = each("0", "0K", "-1", "+1", "1.5M", "K", "1k", "1KB", "1T", "1MM", "9999999999G", "é")
    outcome = run_command("{copy_once} --part-size={size}")
    expect outcome.exit_code == 2 and outcome.stderr.contains("--part-size")
  })
}

test "--keep is a whole number from 1, and needs --part-size" with scenarios {
  on_site(() => {
    outcome = run_command("{copy_once} --keep 2")
    expect outcome.exit_code == 2 and outcome.stderr.contains("--part-size")
    bad = run_command("{copy_once} --part-size 1M --keep={each("0", "-1", "1.5", "1K", "all")}")
    expect bad.exit_code == 2 and bad.stderr.contains("--keep")
  })
}
