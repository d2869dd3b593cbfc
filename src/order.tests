// The claims and the model know a letter by its place in school.json. A family knows it by its
// title, so this follows the titles that one is mailed while the school rearranges its list.
import ./inbox
import ./mailing
import ./record { Record }
import ./samples { office_on, reasons, register_headings, sep }
import ./school { Notice }

type Title = reminder | warning | meeting | final

test "however the list is changed, a family gets its letters in order and once each" (
  lists: List<List<Title>>,
) {
  var office = office_on(2), record = Record(sep(2)), received = List<Text>()
  office.school.window_days = 999
  text = register_headings + "2024-09-02,am,1A,ana,absent"
  inbox.merge(edit record.attendance, office, [inbox.File { name: "in", text }])

  for i, list in lists {
    var titles = List<Text>()
    for title in list { titles.push_unique(title.name) }
    office.today = sep(2 + 7 * i)
    office.school.letters =
      titles.map(title => Notice { title, half_days: 1, response_days: 1, text: "" })

    if not reasons(() => record.check_against(office)).is_empty() {
      // The school is free to change what nobody has had yet, and to end the list sooner.
      expect titles.first_items(received.size) != received.first_items(titles.size)
      continue
    }

    record.review_letters(office)
    draft = record.families.get("H1")?.draft
    expect draft?.notice.title == titles.first_where(title => not received.has(title))
    if draft is some(letter) {
      received.push(mailing.mark_sent(edit record, letter.id("H1"), office).letter.notice.title)
    }
  }
}
