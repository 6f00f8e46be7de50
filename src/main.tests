// A scene runs the real server on a simulated network, disk and clock. The scenes are in scenes/,
// by subject. This file has only what needs main's private names.
import server/scenarios
import ./scenes/crew { add_chief }
import ./scenes/requests { log_in }

with scenarios

const first_chief: List<Text> = ["CHIEF_NAME=chief", "CHIEF_PASSWORD=chief password"]

pub fn with_server(scene: fn()) { scenarios.run(main, settings: first_chief, scene) }

// Earlier releases gave every chief the same rank.
fn add_chief_as_before(_program: Str) -> u8 {
  {
    with saved_state.Store = saved_state_disk.open(database) {
      members.add_admin_from_env("CHIEF_NAME", "CHIEF_PASSWORD", database, role: 2)
      database.close()
    }
  } catch _ {
    return 1
  }

  0
}

test "a third chief can remove two that an earlier release saved" {
  scenarios.run(main, settings: first_chief, other_programs: add_chief_as_before, () => {
    scenarios.kill()
    naming = "CHIEF_NAME=second CHIEF_PASSWORD='second password'"
    expect scenarios.run_command(naming, program: "earlier").exit_code == 0
    add_chief("third")
    third = log_in("third")
    for name in ["chief", "second"] {
      expect log_in(name).delete("/members/third").status() == 403
      expect third.delete("/members/{name}").status() == 204
    }
  })
}
