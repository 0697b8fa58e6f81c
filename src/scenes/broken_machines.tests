// Machines that pass their health checks, but fail on new work.
import server/scenarios { wait }
import /src/main { with_server, with_trusted_checks }
import /src/support/clients { ask, crash, do_ordinary_batch, process, put, try_take }
import /src/support/setups { restart_with, warm_up }

with scenarios

fn health_of(worker: Str) -> Text {
  listing = ask("WORKERS")
  line = listing.lines().first_where(it => it.starts_with("worker={worker} "))
  (line else panic("{worker} isn't listed")).trim_prefix("worker={worker} ")
}

// v loses that many batches, and passes a check after each. Then w confirms the batch.
fn lose_good_batches(count: Size) {
  for _ in 0..count {
    put("ab")
    expect [crash("v"), process("v"), process("w")] == ["ab", "12", "ab"]
  }
}

test "a machine that loses what others confirm is rested, until it confirms new work" {
  with_server(() => {
    warm_up()
    lose_good_batches(5)
    for losses in 3..=4 {
      put("ab")
      expect crash("v") == "ab" and try_take("v") is none
      expect health_of("v") == "health=resting losses_in_a_row={losses}"
      expect process("w") == "ab"
      restart_with([])
      wait(8s)
      expect process("v") == "12"
      expect health_of("v") == "health=doubtful losses_in_a_row={losses}"
    }

    do_ordinary_batch("v")
    lose_good_batches(2)
    expect health_of("v") == "health=healthy losses_in_a_row=0"
  })
}

test "with --trust-checks, a health check clears a machine whatever it has lost" {
  with_trusted_checks(() => {
    warm_up()
    lose_good_batches(12)
    expect health_of("v") == "health=healthy losses_in_a_row=0"
  })
}
