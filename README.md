# Text Message Cost Editor

A composer for a city's bulk text messages. One character outside the basic messaging alphabet, such
as ã, shrinks a message from 160 characters to 70. This page shows what that does to the bill once
each neighborhood's clinic and address are filled in, and finds the changes that lower it.

It's written in Stet, whose pages are experimental. It has no server, sends no texts, and saves your
work in the browser. It has only been tried in Chromium.

## Using it

Run `stet run --watch`, and open the address that it prints. It starts with a made-up city.

1. **Write** the message, with `{neighborhood}`, `{clinic}` and `{address}` where those go.
2. **Read the bill.** Each building is a neighborhood, as wide as its audience, with a floor for each
   segment. Click one to see its message on the phone, and why it costs what it does.
3. **Apply the suggestion,** or switch changes one at a time under *Changes*. Your own text stays as
   you typed it, and the changes are made to each filled-in version.
4. **Make it yours.** Edit or import the list under *Neighborhoods*. Under *Rules*, protect words, and
   approve abbreviations and accent removals.
5. **Export messages** gives a CSV file of the finished versions.

## The rules that it keeps

**Segment counts are exact.**
- Proved: a message is in Unicode just when it has a costly character. It goes whole if it fits in
  160 places, or 70 in Unicode, and otherwise in parts of 153 or 67. Each character is in exactly one
  part, even if it takes two places, and no other split has fewer parts.
- Proved: the total is each version's count times its audience, with every neighborhood in it once.
- Only tested: which characters are costly or take two places (the alphabet is compared with Perl's
  Encode::GSM0338), filling in the fields, and that the text that's counted is the one that's exported.

**Links and protected words are never altered.**
- Proved: once a version has been cut into words, every occurrence of a protected phrase is locked.
  No choice of changes alters anything that's locked, or anything that a change that's on doesn't cover.
- Only tested: finding the links to lock, cutting text into words, and matching words whatever their case.

**A change is recommended only if it lowers the campaign's total.**
- Proved: the suggested combination has fewer segments than the current one. Leaving out any one of
  its changes would add some, and no single further switch would save any.
- Only tested: that it's the cheapest of all combinations, by trying them all on small campaigns. The
  search may miss the cheapest if more than eight abbreviations in use overlap or could add a segment.
- Only tested: that only approved changes are offered, and how they're spelled.

The proofs are about calls that return. All that the page draws is only tested, as are saving, Undo,
import and export. To check everything, run `stet prove --thorough` and `stet test --thorough --scripts`.

## Choices that the brief left open

- The basic alphabet is GSM 7-bit with its extension table. Ask your provider whether it uses the
  Portuguese shift table or removes accents itself, since its counts would then differ.
- A change is on or off for the whole campaign. An accent removal is for one word, and is offered only
  if it leaves no costly character in that word. Plain quotes, dashes and spaces count as accent removals.
- A change stays on if its word or its approval goes away and comes back.
- Abbreviations and protected words match whole words in any case, but accents matter: país isn't pais.
- A link is anything between two spaces that has `://`, a domain name or an IP address, so a doubtful
  case such as `Av.Brasil` is left alone. A space from a field ends a link, and the page warns of that.
- Import reads UTF-8 or Windows-1252, and refuses the whole list if one row is wrong.
- The export is for a sending service, so its cells are exact. A spreadsheet would take one that starts
  with `=` for a formula.
- With over 50 neighborhoods, the suggestion waits for a pause in the typing. With 500, a key takes
  one or two tenths of a second.

## The code

The rules are in site/src, in files that have no state. Read them in this order: `alphabet`, `segments`,
`tokens`, `protection`, `changes`, `version`, `campaign`, `search` and `advice`. `drafts` and `session`
have the state, and site/src/views draws it.

The tables, tabs, dialogs, toasts, tooltips, chips, file drop and Undo are Stet's own parts. These
weren't used:
- extra/code_view's `CodeField` doesn't wrap lines and has one kind of mark, and the editor needs several.
- extra/diff_view shows two texts, where the phone has to show just what's sent, with its costly characters.
- extra/panes fills a fixed space, and this page scrolls beside a phone of one width.
