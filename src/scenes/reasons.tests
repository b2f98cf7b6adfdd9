// What may be given as a reason, or as an account's name.
import sql
import server/scenarios { TestClient }
import server/test_db
import ../main { after_upgrade }
import ./support/replies { all_that_is_stored, refused_field, statuses }
import ./support/requests {
  admin, loads, name_account, on_the_day, reject, replace_reference, upload_reference,
  withdraw_reference, withdraw_run,
}
import ./support/setups { between_passes, with_drifted_run }
import ./support/stored { two_earlier_references }

with main

test "a rejection that comes with its reference is a reason of 1 to 1,000 characters" {
  between_passes((otto, _, _) => {
    time = on_the_day("11:00")
    for reason in ["", "x".repeat(1_001)] {
      expect refused_field(upload_reference(otto, time, loads(), reason)) == "rejected_because"
      expect refused_field(replace_reference(otto, 2, time, loads(), reason))
        == "replacement.rejected_because"
    }

    expect upload_reference(otto, time, loads(), "é".repeat(1_000)).status() == 201
  })
}

test "a reason or a name that's only white space is refused, and any other is kept as it was sent" {
  with_drifted_run((otto, ann, id) => {
    expect refused_field(withdraw_reference(admin(), 2, " ")) == "reason"
    expect refused_field(reject(otto, 1, "\t\n")) == "reason"
    expect refused_field(withdraw_run(otto, id, 1, "\u{a0}")) == "reason"
    expect refused_field(upload_reference(otto, on_the_day("11:00"), loads(), "  "))
      == "rejected_because"
    expect refused_field(name_account(" ")) == "name"
    expect statuses(ann, id) == "drifted drifted drifted"
    expect ann.get("/references").int_at("items.size") == 2

    withdrawn = withdraw_reference(admin(), 2, " Mistyped. ")
    expect withdrawn.status() == 200 and withdrawn.text_at("withdrawn_because") == " Mistyped. "
  })
}

// Unicode's White_Space, and the two spaces that neither break nor have a width.
const white_space: Str = "\t\n\u{b}\u{c}\r \u{85}\u{a0}\u{1680}\u{2000}\u{2001}\u{2002}\u{2003}\u{2004}\u{2005}\u{2006}\u{2007}\u{2008}\u{2009}\u{200a}\u{2028}\u{2029}\u{202f}\u{205f}\u{3000}\u{2060}\u{feff}"

// Sends this text as every kind of reason, and as a name. Returns the statuses.
fn send_everywhere(otto: TestClient, order: Int, text: Str) -> List<Int> {
  replies = [
    reject(otto, 1, text),
    withdraw_reference(admin(), 1, text),
    withdraw_run(otto, order, 1, text),
    upload_reference(otto, on_the_day("11:00"), loads(), text),
    replace_reference(admin(), 2, on_the_day("10:00"), loads(), text),
    name_account(text),
  ]
  replies.map(reply => reply.status())
}

test "no kind of white space will do for any reason or name, unless there's something in it" {
  with_drifted_run((otto, _, id) => {
    before = all_that_is_stored(id)
    for blank in white_space.char_list().map(space => "{space}") + [Text(white_space)] {
      expect send_everywhere(otto, id, blank) == List.filled(6, 400)
    }

    expect all_that_is_stored(id) == before
    expect test_db.rows("select count(*) from account") == [["3"]]
    expect send_everywhere(otto, id, "{white_space}?{white_space}")
      == [200, 200, 200, 201, 200, 201]
  })
}

test "blank reasons and names from before an upgrade are still shown, and get in nothing's way" {
  saved: Sql = """
    {two_earlier_references};
    insert into account (name, role) values (' ', 'operator');
    update reference set has_passed = false, rejected_by = 2, rejected_because = ' ' where id = 1;
    update reference set is_withdrawn = true, withdrawn_by = 1, withdrawn_because = ' ', withdrawn_at = now()
      where id = 2;
    insert into test_order (owner_id, title, speed_tolerance, angle_tolerance, lines, point_price)
      values (1, 'Wing', 0.5, 0.1, '[]', 12.5);
    insert into run (order_id, configuration, ran_at, reading_count, is_withdrawn, withdrawn_by,
        withdrawn_because, withdrawn_at)
      values (1, 'clean', '2027-01-04T10:00Z', 1, true, 1, ' ', now())
    """

  after_upgrade(:before_uploaders, saved, () => {
    expect admin().get("/references").text_at("items.0.withdrawn_because") == " "
    expect admin().get("/orders/1/runs").text_at("items.0.withdrawn_because") == " "
    expect withdraw_reference(admin(), 1).text_at("rejected_because") == " "
    expect admin().get("/accounts/2").text_at("name") == " "
    expect admin().post("/accounts/2/token", "").status() == 201
  })
}
