// Starting on what an earlier release saved.
import server/members
import server/saved_state
import server/scenarios
import ./main
import ./roles { Role }
import ./roster { listed }
import ./state { admit_unmarked_invitee, database }

fn save_old_data() {
  with saved_state.Store = database.open(state.store_options) {
    members.add_admin_from_env_with(
      "ADMIN_EMAIL",
      "ADMIN_PASSWORD",
      database,
      Role.chair.rank(),
      (draft, _) => {
        admit_unmarked_invitee(edit draft.state, edit draft.tx, "di")
      },
    )
    database.close()
  }
}

fn main_on_old_data() -> u8 {
  save_old_data() catch _ { return 1 }
  main.main()
}

test "an invitee whom an earlier release admitted is listed as invited" with scenarios {
  settings: [Str] = ["ADMIN_EMAIL=chair@example.com", "ADMIN_PASSWORD=a-password"]
  scenarios.run(main_on_old_data, settings: settings, () => {
    expect listed("di").standing is :invited
  })
}
