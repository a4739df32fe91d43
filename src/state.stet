// What the server saves. Rows are held in memory, and each change is synced to a log on disk before
// the reply is sent. rules.stet spells out the rules that are listed here.
import server/members
import server/private_rows { Private }
import server/saved_state
import server/store
import ./amendment { Amendment }
import ./answer { Answer }
import ./petition { email_key, Lot, Petition }
import ./printed_notice { NoticeIndexes, PrintedNotice }
import ./roles { Role }
import ./rules

// A form shows the message that follows each `where`.
pub type UserName = Text
  where not it.is_blank() and it.char_count() <= 100, "Enter a name of up to 100 characters."

// `email` is the address that they sign in with, as `email_key` gives it.
pub data Account { name: UserName, email: Text }

pub fn Account.new(name: UserName, email: Str) -> Account {
  Account { name, email: email_key(email) }
}

pub data Event { at: Moment, user_id: Text, what: Text }

// `owner` finds the petitions that list a lot under an email address, and `road` those with a
// `road_key`.
pub data PetitionIndexes { owner: store.Index<Text>, road: store.Index<Text> }

pub PetitionIndexes is store.Indexes<Text, Petition> {
  fn add_keys(edit self, _id: Text, saved: Petition) {
    claim every lot in saved.lots {
      if lot.owner_email() is some(email) { @owner.has(email) }
    }

    claim every key: Text {
      @road.has(key) == ((old @road).has(key) or key == saved.road_key())
    }

    @road.add(saved.road_key())
    emails = saved.owner_emails()
    for email in emails {
      invariant every key in emails { _rest.has(key) or @owner.has(key) }

      @owner.add(email)
    }
  }
}

pub type State {
  pub accounts: store.Table<Text, Account> = store.Table(),  // by user id
  pub petitions: store.Table<Text, Petition, store.InMemory, PetitionIndexes> = store.Table(),

  // The latest answer for each lot, by the ids of its petition and its lot.
  pub answers: store.Table<(Text, Int), Private<Answer>> = store.Table(),

  // By the petition's id, and then in order. These belong to the petition, and not to a person.
  pub history: store.Table<(Text, Int), Private<Event>> = store.Table(),

  // The edits that owners are shown, by the petition's id and then in order.
  pub amendments: store.Table<(Text, Int), Amendment> = store.Table(),

  // By the ids of the petition and the lot. One is removed when its code is cancelled or used.
  pub printed_notices: store.Table<(Text, Int), PrintedNotice, store.InMemory, NoticeIndexes> =
    store.Table(),

  // By the ids of the petition and the lot, the lot's revision when its owner was last asked for an
  // answer. A row is removed once the relay has taken that mail. unmailed.stet keeps these.
  pub unmailed: store.Table<(Text, Int), Int> = store.Table(),

  // Whether that also covers the mail that an earlier release left in the queue.
  pub has_marked_older_mail: Bool = false,
}

pub State is store.Tables { unmailed as "unsent_mail" }

pub const database = saved_state.Database<State>.new()

// Users sign in with an email address that they've shown is theirs. Their session is in a cookie.
pub const store_options: saved_state.Options = saved_state.Options {
  members: members.Options {
    token_transport: :cookie,
    names: :confirmed_emails,
    top_role: Role.admin.rank(),  // so that an admin who leaves can be removed by another
  },
}

pub State is saved_state.Stored {
  keeps_members = true
  keeps_jobs = true
  staff_role = Role.clerk.rank()  // The lowest rank for an export that takes `Staff`.

  // This runs after every change, and nothing is saved if a rule is broken. For a rule that's
  // listed with `keeps_rule`, it's also proved that no mutation can break it. That proof needs its
  // two lines to be in this function itself, and not in one that it calls.
  fn rules(before: State, after: State, edit tx: saved_state.Tx) {
    // A new table won't compile until it's listed here, as a reminder to give it a rule.
    State {
      accounts: _,
      petitions: _,
      answers: _,
      history: _,
      amendments: _,
      printed_notices: _,
      unmailed: _,
      has_marked_older_mail: _,
    } = after

    // ## Accounts

    tx.guard_rule(
      "an account has the address that it signs in with",
      rules.emails_are_real(before, after, tx),
    )

    kept_only_own_name = tx.keeps_rule(
      "only a clerk can set someone else's name",
      rules.only_own_name(before, after, tx),
    )
    proved require kept_only_own_name

    // ## Petitions

    kept_only_clerks = tx.keeps_rule(
      "only a clerk can change a petition, except by a claim",
      rules.only_clerks(before, after, tx),
    )
    proved require kept_only_clerks

    kept_never_hidden = tx.keeps_rule(
      "a petition that has been opened is never deleted or hidden",
      rules.never_hidden(before, after),
    )
    proved require kept_never_hidden

    kept_share_and_road_stay = tx.keeps_rule(
      "the share and the road's name are locked at opening",
      rules.share_and_road_stay(before, after),
    )
    proved require kept_share_and_road_stay

    kept_final_is_final = tx.keeps_rule(
      "a certified or closed petition never changes",
      rules.final_is_final(before, after),
    )
    proved require kept_final_is_final

    tx.guard_rule("no lot is listed twice", rules.no_repeated_lots(before, after))

    kept_changed_lots_are_revised = tx.keeps_rule(
      "a lot whose charge or details change gets a new revision",
      rules.changed_lots_are_revised(before, after),
    )
    proved require kept_changed_lots_are_revised

    kept_changed_petitions_are_revised = tx.keeps_rule(
      "a petition whose lots or terms change gets a new revision",
      rules.changed_petitions_are_revised(before, after),
    )
    proved require kept_changed_petitions_are_revised

    kept_clerks_gain_no_lots = tx.keeps_rule(
      "no clerk gives themselves a lot in an open petition",
      rules.clerks_gain_no_lots(before, after, tx),
    )
    proved require kept_clerks_gain_no_lots

    // ## Answers

    kept_only_own_lots =
      tx.keeps_rule("owners answer only for their own lots", rules.only_own_lots(before, after, tx))
    proved require kept_only_own_lots

    tx.guard_rule(
      "only a disabled account's signature is voided",
      rules.only_disabled_are_voided(before, after, tx),
    )

    kept_only_while_open = tx.keeps_rule(
      "owners answer only while the petition is open",
      rules.only_while_open(before, after),
    )
    proved require kept_only_while_open

    // This one's proof rests on a fact about all the rows, which every change is proved to keep.
    is_unsigned = rules.edits_never_sign(before, after)
    tx.guard_rule("no edit of a petition makes a lot count as signed", is_unsigned)
    if not tx.skips_proof {
      proved require if rules.revisions_are_past(before) { rules.revisions_are_past(after) }
      proved require if rules.revisions_are_past(before) { is_unsigned }
    }

    // ## Mail

    kept_asked_lots_start_unmailed = tx.keeps_rule(
      "a lot's mail starts out as not sent",
      rules.asked_lots_start_unmailed(before, after, tx),
    )
    proved require kept_asked_lots_start_unmailed

    kept_unmailed_rows_stay = tx.keeps_rule(
      "no caller can pass a lot's mail off as sent",
      rules.unmailed_rows_stay(before, after, tx),
    )
    proved require kept_unmailed_rows_stay

    // ## Notices by post, and claims

    kept_notices_are_true = tx.keeps_rule(
      "a notice is printed by a clerk, for a lot as it stands",
      rules.notices_are_true(before, after, tx),
    )
    proved require kept_notices_are_true

    kept_notices_start_unconfirmed = tx.keeps_rule(
      "a notice doesn't count until it's confirmed",
      rules.notices_start_unconfirmed(before, after),
    )
    proved require kept_notices_start_unconfirmed

    kept_changed_lots_lose_codes = tx.keeps_rule(
      "no code outlasts a change to its lot",
      rules.changed_lots_lose_codes(before, after),
    )
    proved require kept_changed_lots_lose_codes

    // ## Certificates

    kept_never_short =
      tx.keeps_rule("a stretch that's short is never certified", rules.never_short(before, after))
    proved require kept_never_short

    kept_only_the_longest = tx.keeps_rule(
      "only the longest stretch that qualifies is certified",
      rules.only_the_longest(before, after),
    )
    proved require kept_only_the_longest

    tx.guard_rule(
      "a disabled account's signature is never certified",
      rules.no_disabled_signers(before, after, tx),
    )

    kept_never_charged_untold = tx.keeps_rule(
      "no lot is charged until it has been sent mail or a notice",
      rules.never_charged_untold(before, after),
    )
    proved require kept_never_charged_untold

    kept_never_charged_twice = tx.keeps_rule(
      "no certification charges a lot twice for the same road",
      rules.never_charged_twice(before, after),
    )
    proved require kept_never_charged_twice

    kept_never_across_paving = tx.keeps_rule(
      "no certified stretch skips an earlier one",
      rules.never_across_paving(before, after),
    )
    proved require kept_never_across_paving

    // ## History

    kept_all_recorded = tx.keeps_rule(
      "every change to an open petition is recorded",
      rules.all_recorded(before, after),
    )
    proved require kept_all_recorded

    kept_history_stays =
      tx.keeps_rule("the history is never rewritten", rules.history_stays(before, after))
    proved require kept_history_stays

    // ## Changes since opening

    kept_all_edits_listed = tx.keeps_rule(
      "every edit since opening is listed for owners",
      rules.all_edits_listed(before, after, tx),
    )
    proved require kept_all_edits_listed

    kept_amendments_stay =
      tx.keeps_rule("the list of edits is never rewritten", rules.amendments_stay(before, after))
    proved require kept_amendments_stay
  }
}
