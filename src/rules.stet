// The rules that run after every change. If one is broken, nothing is saved. Each `proved require`
// has `stet prove` show that no mutation can break its rule, including any that's added later.
part of state

import server/private_rows
import ./status { Status }

pub State is saved_state.Stored {
  keeps_members = true
  keeps_jobs = true
  staff_role = Role.supervisor.rank()

  fn rules(before: State, after: State, edit tx: saved_state.Tx) {
    State { names, districts, posts, drives, crews, roster, reports, log } = after
    is_supervisor = tx.role >= Role.supervisor.rank()
    is_dispatcher = tx.role >= Role.dispatcher.rank()
    own_crew = if tx.role >= Role.crew.rank() { before.roster.get(tx.user_id) } else { none }

    only_own_name = names.all_changes(before.names, (member_id, _, _) => member_id == tx.user_id)
    kept_names =
      tx.keeps_rule("only a supervisor can set someone else's name", is_supervisor or only_own_name)
    proved require kept_names

    same_setup = districts.all_changes(before.districts, (_, _, _) => false)
      and posts.all_changes(before.posts, (_, _, _) => false)
      and drives.all_changes(before.drives, (_, _, _) => false)
      and crews.all_changes(before.crews, (_, _, _) => false)
      and roster.all_changes(before.roster, (_, _, _) => false)
    kept_setup = tx.keeps_rule("only a supervisor sets up the valley", is_supervisor or same_setup)
    proved require kept_setup

    by_right_person = reports.all_changes(before.reports, (crew_id, _, new_row) => {
      match opened(new_row).status {
        :free(_) | :on_break => own_crew == crew_id
        :busy | :off_duty => own_crew == crew_id or is_dispatcher
        :moving(_) => is_dispatcher
      }
    })

    kept_people =
      tx.keeps_rule("only the right person can give a crew each status", by_right_person)
    proved require kept_people

    only_free_move = reports.all_changes(before.reports, (_, old_row, new_row) => {
      can_follow(opened(old_row).status, opened(new_row).status)
    })

    kept_moves =
      tx.keeps_rule("only a free crew is sent, from the post where it is", only_free_move)
    proved require kept_moves

    // So a revision that someone has seen never comes round again.
    goes_forward = reports.all_changes(before.reports, (crew_id, old_row, new_row) => {
      if new_row is none { return not crews.has(crew_id) }
      opened(new_row).revision > opened(old_row).revision
    })

    kept_order = tx.keeps_rule("a crew's revision goes up with each report", goes_forward)
    proved require kept_order

    // A report goes only when its crew is removed, which has to be off duty.
    is_logged = reports.all_changes(before.reports, (crew_id, old_row, new_row) => {
      (earlier, later) = (opened(old_row), opened(new_row))
      if new_row is none { return earlier.status is :off_duty }
      is_repeat = later.status == earlier.status and later.since == earlier.since
      is_repeat or log.has((tx.now, crew_id, later.revision))
    })

    kept_logging = tx.keeps_rule("every change of status is in the log", is_logged)
    proved require kept_logging

    is_honest = log.all_changes(before.log, (key, old_row, new_row) => {
      added = new_row else return key.0 < tx.now - log_lifetime
      old_row is none and added.read(private_rows.read_as(added.owner))?.author_id == tx.user_id
    })

    kept_honesty = tx.keeps_rule("the log names who did each thing, and isn't rewritten", is_honest)
    proved require kept_honesty
  }

  // Nothing refers to a row that isn't there. A release also tests these on the rows it starts
  // with.
  fn invariants(before: State, after: State, edit checks: saved_state.Checks) {
    State { districts, posts, drives, crews, roster, reports, .. } = after

    districts_exist = posts.all_changes(before.posts, (_, _, new_post) => {
      post = new_post else return true
      post.districts.all(id => districts.has(id))
    })
      and districts.all_changes(before.districts, (id, _, district) => {
        district is not none or posts.all().values().all(post => not post.districts.has(id))
      })

    checks.guard_rule("a post reaches only districts that exist", districts_exist)

    drives_join_posts = drives.all_changes(before.drives, (pair, _, time) => {
      time is none or (pair.0 < pair.1 and posts.has(pair.0) and posts.has(pair.1))
    })
      and posts.all_changes(before.posts, (id, _, post) => {
        post is not none or drives.all().keys().all(pair => pair.0 != id and pair.1 != id)
      })

    checks.guard_rule("a drive time is saved once, for two posts that exist", drives_join_posts)

    // These two are all that a report or a request has to pass, so neither is ever refused here.
    posts_exist = reports.all_new_values(
      before.reports,
      row => opened(row).status,
      status => match status {
        :free(post_id) => posts.has(post_id)
        :moving(trip) => posts.has(trip.from) and posts.has(trip.to)
        :off_duty | :busy | :on_break => true
      },
    )

    kept_posts = checks.keeps_rule("a crew is only at or between posts that exist", posts_exist)
    proved require kept_posts

    crews_exist = roster.all_new_values(before.roster, id => copy id, id => crews.has(id))
      and reports.all_changes(before.reports, (id, _, row) => {
        row is none or (crews.has(id) and row?.owner == id)
      })

    kept_crews = checks.keeps_rule("people and reports belong to crews that exist", crews_exist)
    proved require kept_crews

    posts_stay = posts.all_changes(before.posts, (id, _, post) => {
      post is not none or reports.all().values().all(row => not opened(row).status.involves(id))
    })

    checks.guard_rule("a post that's in use isn't removed", posts_stay)

    crews_stay = crews.all_changes(before.crews, (id, _, crew) => {
      crew is not none or not (reports.has(id) or roster.all().values().has(id))
    })

    checks.guard_rule("a crew that has people or a report isn't removed", crews_stay)
  }
}

// A move starts where the crew is free. A return turns a move round, once, and takes as long.
fn can_follow(earlier: Status, later: Status) -> Bool {
  :moving(trip) = later else return true
  if not trip.is_return { return earlier == :free(trip.from) }
  earlier is :moving(first)
    and not first.is_return
    and first.from == trip.to
    and first.to == trip.from
    and first.drive == trip.drive
}

fn opened(row: Private<Report>?) -> Report {
  stored = row else return Report {}
  stored.read(private_rows.read_as(stored.owner)) else panic("that's its own owner")
}
