// The words of a follow-up. This file is given a Letter and never a Case, so it can't say anything
// that `letters.draft` has left out.
import ./days { Day }
import ./letters { Item, Letter, Other }
import ./office { Agency, Sender }

pub data NumberedCase { title: Text, lines: List<Text>, urgency: Text? }

// The page draws these parts, and `text` joins the same ones for the clipboard.
pub data Wording {
  heading: List<Text>,
  subject: Text,
  opening: List<Text>,
  numbered: List<NumberedCase>,
  request: Text,
  signature: List<Text>,
  // The paragraphs after the signature, line by line.
  postscript: List<List<Text>>,
}

pub fn of(letter: Letter, agency: Agency, sender: Sender, today: Day) -> Wording {
  require letter.agency == agency.id

  liaison = if agency.liaison.is_blank() { "Congressional Liaison" } else { agency.liaison }
  size = letter.items.size
  Wording {
    heading: [days.in_full(today), liaison, agency.name],
    subject: "Follow-up on {size.with_noun("unanswered inquiry", "unanswered inquiries")}",
    opening: ["Dear {liaison},", introduction(size)],
    numbered: letter.items.map(item => numbered_case(item, today)),
    request: request(letter),
    signature: signature(sender),
    postscript: postscript(letter.others),
  }
}

pub fn signature(sender: Sender) -> List<Text> {
  lines: List<Text> = [sender.name, sender.office].filter(line => not line.is_blank())
  ["Sincerely,"] + if lines.is_empty() { ["Constituent Services"] } else { lines }
}

fn introduction(size: Int) -> Text {
  (inquiries, who) = if size == 1 { ("inquiry", "The") } else { ("inquiries", "Each") }
  "Our office is still waiting for an answer to the {inquiries} below. "
    + "{who} constituent has given us permission to discuss their case with you."
}

fn title(name: Str, reference: Str) -> Text {
  if reference.is_blank() { name } else { "{name} (your reference {reference})" }
}

fn numbered_case(item: Item, today: Day) -> NumberedCase {
  waited = if item.days_waited == 0 { "" } else { ", and waiting {days.count(item.days_waited)}" }
  NumberedCase {
    title: title(item.name, item.reference),
    lines: [item.matter, "Sent {days.in_full(item.sent)}{waited}.{reminded(item.reminders)}"],
    urgency: item.hardship.map(hardship => {
      tense = if hardship.day < today { "was" } else { "is" }
      reason = if hardship.reason.is_blank() { "" } else { " ({hardship.reason})" }
      "Urgent: the hardship date {tense} {days.in_full(hardship.day)}{reason}."
    }),
  }
}

fn reminded(reminders: [Day]) -> Text {
  latest = days.in_full(reminders.max() else return "")
  if reminders.size == 1 { return " We sent a reminder on {latest}." }
  " We have sent {reminders.size} reminders, the latest on {latest}."
}

fn request(letter: Letter) -> Text {
  ask = if letter.items.size == 1 { "this case stands" } else { "each case stands" }
  is_urgent = letter.items.any(item => item.hardship is not none)
  expedite = if is_urgent { " Please expedite what is marked urgent." } else { "" }
  "Please tell us where {ask}, and when we can expect a decision.{expedite} Thank you for your help."
}

fn postscript(others: [Other]) -> List<List<Text>> {
  if others.is_empty() { return [] }
  [
    ["These inquiries are also waiting with you. Please tell us if you have no record of one."],
    others.map(other => listing(other)),
  ]
}

// A name or a reference that came from a spreadsheet can have line breaks in it.
fn listing(other: Other) -> Text {
  "{title(other.name, other.reference).words().list().join(" ")}, sent {days.in_full(other.sent)}"
}

pub fn Wording.text(self) -> Text {
  var paragraphs: List<Text> = [@heading.join("\n"), "Re: {@subject}"]
  paragraphs.extend(@opening)
  for at, case in @numbered {
    var paragraph = "{at + 1}. {case.title}"
    for line in case.lines { paragraph.add("\n   {line}") }
    if case.urgency is some(line) { paragraph.add("\n   {line}") }
    paragraphs.push(paragraph)
  }

  paragraphs.extend([@request, @signature.join("\n")])
  for lines in @postscript { paragraphs.push(lines.join("\n")) }
  paragraphs.join("\n\n")
}
