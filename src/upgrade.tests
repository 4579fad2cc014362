// Starting on what an earlier release saved.
import json { Json }
import server/scenarios { checkpoint, kill, server_log, start, stored_rows, wait }
import ./discussion
import ./main
import ./proposals
import ./scenes { correct, listed, mail_to, outcome, the_chair }

// ## Invitees

// The first release had no mark for an invitee.
fn admit_unmarked_invitee(edit db: State, edit tx: Tx, name: Str) {
  invitee = members.add_account(edit tx, "{name}@example.com", members.no_password(), database)
  db.names.put(invitee.id, name)
  db.maintainers.put(invitee.id, active_at(tx.now, :independent))
  db.add_to_log(tx, :admitted(someone(invitee.id), :independent))
}

fn save_old_data() {
  with saved_state.Store = database.open(store_options) {
    members.add_admin_from_env_with(
      "ADMIN_EMAIL",
      "ADMIN_PASSWORD",
      database,
      Role.chair.rank(),
      (draft, _) => {
        admit_unmarked_invitee(edit draft.state, edit draft.tx, "di")
      },
    )
    database.close()
  }
}

fn main_on_old_data() -> u8 {
  save_old_data() catch _ { return 1 }
  main.main()
}

const settings: [Str] = ["ADMIN_EMAIL=chair@example.com", "ADMIN_PASSWORD=a-password"]

test "an invitee whom an earlier release admitted is listed as invited" with scenarios {
  scenarios.run(main_on_old_data, settings: settings, () => {
    expect listed("di").standing is :invited
  })
}

test "nobody gets a seat before they've accepted their invitation" {
  var before = sample_state(), tx = tx_of("ann")
  admit_unmarked_invitee(edit before, edit tx, "ed")
  is_marked = each(false, true)
  if is_marked { mark_invitees(edit before, edit tx) }
  var after = copy before
  _ = after.post(edit tx, anns_proposal().wording)
  saved_state.run_rules(before, after, edit tx)
  expect (tx.broken_rule is none) == is_marked
}

// ## Terms

// Today's rules would refuse a proposal that has no term, so this has none of them.
type EarlierState {
  proposals: store.Table<Int, Proposal> = store.Table(),
  events: store.Table<(Int, Int), Event> = store.Table(),
}

EarlierState is store.Tables

EarlierState is saved_state.Stored {
  keeps_members = true
  keeps_jobs = true

  fn rules(_before: EarlierState, _after: EarlierState, edit _tx: saved_state.Tx) {}
}

const earlier_database = saved_state.Database<EarlierState>.new()

fn save_proposal_without_term(concern_count: Int = 0) {
  concern = Concern { author_id: "bo", text: "🦀".repeat(5_000), raised_at: Moment.epoch() }
  with saved_state.Store = earlier_database.open(store_options) {
    earlier_database.change(rules.no_caller(), (db, tx) => db.proposals.put(1, Proposal {
      author_id: "ann",
      opened_at: tx.now - 24h * 200,
      policy: usual_policy,
      roll: Map(),
      wording: Wording { title: "Use tabs", body: "Everywhere." },
      concerns: List.filled(concern_count, concern),
    }))

    earlier_database.close()
  }
}

fn main_after_release_without_terms() -> u8 {
  if Env.args().has("--first") {
    save_proposal_without_term() catch _ { return 1 }
  }

  main.main()
}

test "a proposal that was already open has 60 days from the first start, however many follow"
    with scenarios {
  scenarios.run(main_after_release_without_terms, autostart: false, settings: settings, () => {
    day_60 = Moment.from_ms(checkpoint().at) + 24h * 60
    start(["--first"])
    for _ in 0..2 {
      wait(24h * 20)
      kill()
      start(["--again"])
    }

    ends_at = the_chair().send(Server.proposals.one(1)).summary.term_ends_at else panic("no term")
    expect day_60 <= ends_at < day_60 + 1m
    expect stored_rows("reminders").size == 1
    wait(24h * 20 - 1m)
    expect outcome() is :open
    wait(2m)
    expect outcome() == :lapsed(ends_at)
  })
}

fn main_after_start_with_no_room() -> u8 {
  save_proposal_without_term(concern_count: 100) catch _ { return 1 }
  give_terms_with_no_room() catch _ { return 1 }
  main.main()
}

fn give_terms_with_no_room() {
  options = saved_state.Options { ..store_options, max_change_bytes: 1_500_000 }
  with saved_state.Store = database.open(options) {
    give_terms()
    database.close()
  }
}

test "a proposal that there's no room to save doesn't stop a start, and gets its term at the next"
    with scenarios {
  scenarios.run(main_after_start_with_no_room, settings: settings, () => {
    expect server_log().any(line => line.contains("proposal #1 has no term yet"))
    expect the_chair().send(Server.proposals.one(1)).summary.term_ends_at is not none
  })
}

// ## Corrections

// The chair wrote one two days ago, and another an hour ago.
fn save_old_comments() {
  save_proposal_without_term()
  with saved_state.Store = earlier_database.open(store_options) {
    members.add_admin_from_env_with(
      "ADMIN_EMAIL",
      "ADMIN_PASSWORD",
      earlier_database,
      Role.chair.rank(),
      (draft, chair) => {
        for position, age in [48h, 1h] {
          comment = Event { at: draft.tx.now - age, what: :acted(chair.id, :comment("A")) }
          draft.state.events.put((1, position), comment)
        }
      },
    )
    earlier_database.close()
  }
}

fn main_after_release_without_corrections() -> u8 {
  save_old_comments() catch _ { return 1 }
  main.main()
}

test "a comment that an earlier release saved can be corrected for the rest of its 24 hours"
    with scenarios {
  scenarios.run(main_after_release_without_corrections, settings: settings, () => {
    chair = the_chair()
    expect correct(chair, 0, "A", "B") fails e and e.message.contains("too late")
    correct(chair, 1, "A", "B")
    expect chair.send(Server.discussion.thread(1)).entries.map(it => it.deed)
      == [:commented("A"), :commented("B"), :corrected]
  })
}

// ## Mail that was waiting

data EarlierRetirements {}

EarlierRetirements is jobs.Queue {
  name = "retirements"
  Value = EarlierRetirement
}

// The first releases that sent these left out `is_disabling`.
data EarlierRetirement { retiree_id: Text, chair_name: Text, at: Moment, is_disabling: Bool? }

EarlierRetirement is Json { is_saved = true }

fn save_waiting_notices() {
  with saved_state.Store = earlier_database.open(store_options) {
    members.add_admin_from_env_with(
      "ADMIN_EMAIL",
      "ADMIN_PASSWORD",
      earlier_database,
      Role.chair.rank(),
      (draft, reader) => {
        for (chair_name, is_disabling) in [("A", none), ("B", some(false)), ("C", some(true))] {
          EarlierRetirements {}.add(edit draft.tx, reader.id, EarlierRetirement {
            retiree_id: reader.id,
            chair_name,
            at: Moment.epoch(),
            is_disabling,
          })
        }
      },
    )
    earlier_database.close()
  }
}

fn main_with_waiting_notices() -> u8 {
  save_waiting_notices() catch _ { return 1 }
  main.main()
}

test "a notice that an earlier release queued is sent, as the kind that it was" with scenarios {
  scenarios.run(
    main_with_waiting_notices,
    autostart: false,
    settings: main.usual_settings(),
    () => {
      since = checkpoint()
      start([])
      wait(1m)
      retired = """
        retired you as a maintainer on Thu, 01 Jan 1970 00:00:00 GMT.

        While you're retired, new voting rolls leave you out. You keep the seats that you have.

        https://app.example/log
        """
      disabled = """
        disabled your account on Thu, 01 Jan 1970 00:00:00 GMT, so you can't sign in.

        Only a chair can enable it again. You then stay retired until a chair reinstates you.
        """
      expect mail_to("chair", since).map(it => it.lines().join("\n")).sorted()
        == ["A {retired}", "B {retired}", "C {disabled}"]
    },
  )
}
