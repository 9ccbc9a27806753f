# Text Message Cost Editor

A composer for a city's bulk text messages. One character outside the basic messaging alphabet, such
as ã, shrinks a message from 160 characters to 70. This page shows what that does to the bill once
each neighborhood's clinic and address are filled in, and finds the changes that lower it.

It's written in Stet, whose pages are experimental. It has no server, sends no texts, and saves your
work in the browser. It has only been tried in Chromium.

## Using it

Run `stet run --watch`, and open the address that it prints. It starts with a made-up city.

1. **Write** the message, with `{neighborhood}`, `{clinic}` and `{address}` where those go.
2. **Read the bill.** Each building is a neighborhood, as wide as its audience, with a floor for each
   segment. Click one to see its message on the phone, and why it costs what it does.
3. **Apply the suggestion,** or switch changes one at a time under *Changes*. Your own text stays as
   you typed it, and the changes are made to each filled-in version in which they save a segment.
4. **Make it yours.** Edit or import the list under *Neighborhoods*. Under *Fields*, add your own, and
   protect any or make it optional. Under *Rules*, protect words, and approve abbreviations and accent
   removals.
5. **Export messages** gives a CSV file of the finished versions.

*Undo* takes back any edit. Ctrl+Z in the message takes back only typing and inserted fields, and
Ctrl+Shift+Z or Ctrl+Y redoes them.

## Fields

- **You can have up to 20 fields of your own,** beside `{neighborhood}`, `{clinic}` and `{address}`.
  `{Data}` is filled in when it's spelled exactly as the field's name. A placeholder's own letters and
  spaces cost nothing and break no link, and a value that has a placeholder in it is plain text.
- **A name** is trimmed, and has 1 to 40 characters, on one line, with no braces. Ignoring case and
  accents, it isn't another field's, a heading that import knows, or one of the export's.
- **A usual value** is filled in wherever a neighborhood's own is blank.
- **Renaming** rewrites the message's placeholders, and is refused if it would change anyone's text.
  Removing a field that the message uses is refused. Each edit of a field is one step of Undo.
- **Any field can be protected.** Its values, usual ones too, are then sent exactly as written. A change
  that would touch any part of one isn't made or counted there, though the same words elsewhere can change.
- **Any field can be optional.** None is at first, and the switch outlasts a renaming or an import. An
  optional field isn't warned of as blank. Where it's blank and has no usual value, its gap is closed up:
  - The spaces, commas and dashes (`-`, `–` and `—`) that you typed straight before it are dropped.
  - If nothing is then left before it on its line, so are those that you typed straight after it.
  - Nothing is dropped if the filled-in text has a letter or a digit straight after the blank.
  - Dropping stops at any character of a link or a protected word, as found in the filled-in text before
    any gap is closed. A comma at a link's end isn't part of it here.
  - Where there's a space to drop before the blank, the gap is closed only if nothing but quotation marks
    and `.,;:!?…)]` follows the blank, up to the next space or the line's end.

  Several blanks are closed up from left to right. Line breaks, brackets, other punctuation and the
  fields' values stay, and so does your message in the editor. This is part of filling in, whether or not
  it saves a segment, so the closed-up text is what the rest of this page calls *as written*.
- **Import keeps every other column as a field.** A heading that matches a field, ignoring case and
  accents, fills it, and a field with no column stays, with blank values. Two headings for one field, or
  more than 20 fields in all, refuse the list. A column whose heading can't be a name is left out. The
  page then names the fields added, those that had no column, and any column left out that had values,
  until you dismiss that or edit.
- **The export** has its eight columns, then one for each of your fields, oldest first, with the value
  that's filled in, before any changes.
- **Warnings** of a blank value or a broken link go by what's filled in. The page also warns, by name,
  of a version that closes up to nothing.

## The rules that it keeps

**Segment counts are exact.**
- Proved: each row under *Neighborhoods* is billed once. Its text as written is your message, filled in
  with that neighborhood's values or else the usual ones, and with its gaps closed up. With no change on,
  that's exactly what's sent.
- Proved: a message is in Unicode just when it has a costly character. It goes whole if it fits in
  160 places, or 70 in Unicode, and otherwise in parts of 153 or 67. Each character is in exactly one
  part, even if it takes two places, and no other split has fewer parts.
- Proved: each neighborhood is billed for the segments of the text that it's sent, times its audience,
  and the rows add up to the total before rounding. The phone is given the same text. The export has the
  same rows, and the values of your fields.
- Only tested: which characters are in the basic alphabet and its extension. That's compared with
  Perl's Encode::GSM0338 for every Unicode character.

**An optional field leaves no gap, and changes nothing else.**
- Proved: each gap is closed up by the five rules under *Fields*, and the phone, the rows, the export
  and the bill all start from that text.
- Proved: only spaces, commas and dashes that you typed are ever dropped. Values and line breaks stay.
- Proved: a letter or a digit never loses the space before it, unless it then begins its line. Where a
  space is dropped after something on its line, only closing punctuation is left before the next one.
- Proved: if a neighborhood has a value for a field, making that field optional changes neither its text
  as written nor its protected values. If it has no optional blank, nothing is dropped from its text.
- Only tested: which characters count as spaces, dashes and closing punctuation, and where the editor's
  marks go.

**No phone gets an altered text unless it has fewer segments than the text as written.**
- Proved: a version is sent with the changes that are on just when that saves it a segment, and otherwise
  exactly as written. So having changes on never costs more than having them all off. The bill, the
  phone, the rows, the export, each change's saving and the suggestion all go by the text that's sent.
- Proved: the preview gives a reason just when a version is sent as written though a change that's on
  fits it. The reason's words are only tested.

**Links, protected words and protected fields are never altered.**
- Proved: each link and protected word of the filled-in text is in the text that's sent, exactly and in
  one piece, whichever gaps are closed and whichever changes are on. Only commas at a link's end may go.

Once its gaps are closed, a text is cut into words, spaces and symbols, and those that must stay are
*locked*.
- Proved: the cutting loses nothing. Every link is locked from one space to the next, and so is every
  occurrence of each phrase that you protected, and every word, space or symbol that has any part of a
  protected field's value, or of what was a link or a protected word before a gap was closed. Nothing
  else is locked.
- Proved: whatever is locked is sent as it was written, and in one piece, whichever changes are on.
- Proved: if the message has a protected field, each row's text has that neighborhood's value exactly as
  written, whichever changes are on. This doesn't depend on how the text is cut into words.
- Proved: other words change only where an approved change that's on fits them. An abbreviation writes
  its short form, which may share the period that follows. An accent removal replaces only costly
  characters, each as an approved removal says. It also puts the word in Unicode's standard form, which
  needs no approval: an e with a separate ´ becomes é.
- Proved: a short form gains capitals only if the words that it replaces have some, and never if it has a
  link or a protected word.
- Proved: every approved change is offered wherever it fits and nothing is locked. If it's on, it's
  made whole in each version that's sent with changes, unless one that overlaps it is made instead.
- Only tested: where text is cut, and that words match as they read, which is described below. A
  slip there could hide a link or a protected phrase from the proofs.
- Only tested: that the definition of a link, below, covers real addresses, which plain letter each
  accented one becomes, which capitals a short form gains, and that the longest one wins.

**A change is recommended only if it lowers the campaign's total.**
- Proved: the suggestion has fewer segments than you have now. Each switch that it asks for is needed,
  and no single further switch would save any. A change that's already on may stay on though it saves
  nothing.
- Proved: it's never worse than turning on every change, or every one that writes no costly character.
  The search always ends.
- Proved: applying it to the draft gives the total that it promised, which costs less, and leaves your
  message, neighborhoods and rules alone. Switching one change leaves the others as they were.
- Proved: a change is marked *Suggested* or *Turn off* just when the suggestion switches it.
- Only tested: that it's the cheapest of all combinations, by trying them all on small campaigns. With
  many abbreviations it may not be, as the choices below say.

**Renaming a field changes no one's text, and a refusal changes nothing.**
- Checked on every call: a renaming is refused unless the rewritten message has the same words and
  fields. It's proved that one which passes leaves every text as written, value and setting as it was,
  and the same values protected.
- Proved: a refused new field, renaming, removal or import leaves the draft as it was. No two fields have
  exactly the same name, and there are never more than 20 of yours.
- Only tested: the other rules for names, which edits and lists are refused, and that removing a field
  changes no text.

**No neighborhood is lost or overwritten unless you removed it, edited it or replaced the list.**
- Proved: a form's Save and Remove are refused just when the list no longer has the neighborhood exactly
  as the form opened it. A refusal changes nothing, and otherwise every other neighborhood is kept. Adding
  one keeps them all.
- Only tested: that an imported list gives every neighborhood in it, that Undo leaves another tab's work
  alone, and that a field's form is refused once another tab has changed its name or usual value.

**Where the proofs stop.**
- They start from the list as the page holds it.
- They cover the sums and the texts, and not the screen. That each button and figure uses the right proved
  function is only tested. So are all that's drawn, rounding to centavos, the warnings, the notice of an
  import, saving, working in two tabs, Undo and Ctrl+Z.
- They say what an answer is, and don't rule out a crash or a hang on the way to it.
- An audience and a price are checked as they're entered or loaded.

Two tests take random steps on the page. After each edit, import, Undo or change of the rules or fields,
one compares the bill, the export and the suggestion with a plain model, which fills in, changes and
counts texts by its own logic. The other clicks and types anything, and checks the bill, the phone and
the suggestion against the saved draft. To check everything, run `stet prove --thorough` and `stet test
--thorough --scripts`.

## Choices that the brief left open

The owner has settled these:
- **A change is never made for nothing.** A version is sent with the changes that are on only if it then
  has fewer segments than as written. Otherwise it's sent exactly as written, and if any of them would
  fit it, the preview says why. It gets all that are on, or none.
- **A change stays on** if its word or its approval goes away and comes back, so retyping loses nothing.
- **Import refuses a row of totals:** one whose neighborhood is Total, Subtotal or Total geral, in any
  case, with or without a colon after it.
- **A repeated row is kept and billed,** and the page warns of it by name, whether it was imported or
  typed. That's a row with another's name, clinic and address, and with the same filled in for each
  field of yours that the message uses, ignoring case.
- **Protection covers the spelling that you give.** São João doesn't cover Sao João, São-João or
  #SãoJoão, and hashtags and @names aren't links. Protect each one that has to stay.
- **The export is for a sending service,** so its cells are exact. A spreadsheet would run one that
  starts with `=` as a formula.
- **The suggestion may miss the cheapest** if more than eight abbreviations in use overlap or could add a
  segment. That number is the limit, and no percentage is. In 1,500 made-up towns with about ten of
  those, it missed 9 times, by 3% to 11%. Trying every combination would double the wait for each
  further abbreviation.
- **Joining a separately typed accent to its letter needs no approval.** Such an accent is costly even
  on é, and joining it is offered as an accent removal.
- In a comma-separated list whose headings have no space after their commas, a row is refused if it has a
  comma and then a space, or a no-break space, outside quotes. **A stray comma still goes unseen** if no
  space follows it (`Avenida Brasil,120`), or if any comma of the headings has a space after it. That row
  is taken with its cells shifted, unless it ends up with too many cells, no name or no number of phones.
  The rule also refuses one of this page's own exports, if a message in it begins with a space.
- The 20 fields don't count the three standard ones, which can't be renamed or removed, and have no usual
  value. A field may be renamed to another spelling of its own name, such as DATA.
- Renaming is refused whenever the message already has the new placeholder, even with no neighborhoods.
  Adding or importing a field isn't, and fills that placeholder in.
- A word that's only partly from a protected field, as in `{Sala}ção`, is kept and underlined whole.
- The notice of an import outlasts a reload, and Undo counts as an edit. It names only your own fields as
  having no column, and a column with no heading by its number.
- The warning of a broken link can't tell if the domain and the space are in the same field, since
  `vacina.example ou 156` may be just what's meant.
- `Rua` → `R.` also fits `situação de rua`, so read the preview.
- `°`, `…` and `´` have no removals.
- Import doesn't notice garbled accents or stray semicolons, nor name a missing clinic or address column.
- The definition of a link, below, stays as it is. The price follows the browser's notation.
- **Import refuses a ditto mark:** a cell that opens with `"` and has the separator or the line's end
  next, ignoring spaces. That also refuses one of this page's own exports, if a message or a value in it
  begins with a comma or a line break.
- **Some stray quotation marks still go unseen.** One that opens a cell and has text next, as in
  `"Seu Zé`, is closed by a later one that ends a cell, as in `Sala 5"` or a ditto mark. All that's between
  them becomes one cell, so the neighborhoods there are lost, unless the list has tabs or the joined row
  is wrong in another way. A `""` is read as a blank, and `"Lima"` loses its marks. A curly ditto mark, or a
  mark in the middle of a cell, is sent as it is.

And these were made in building it:
- The basic alphabet is GSM 7-bit with its extension table. Ask your provider whether it uses the
  Portuguese shift table or removes accents itself, since its counts would then differ.
- A change is on or off for the whole campaign. An accent removal is for one word, and is offered only
  if it leaves no costly character in that word. Plain quotes, dashes and spaces count as accent removals.
- Beside a switch, *Versions* counts those that the change fits, whether it's off, made or held back.
  *Saving* counts only what's really sent.
- Abbreviations and protected words match whole words as they read: in any case, spacing or encoding,
  with any style of dash, apostrophe or quotes, and whatever invisible characters they have. Accents
  matter: país isn't pais.
- A link is anything between two spaces that has `://`, a domain name or an IP address, or goes on
  after `tel:`, `sms:`, `smsto:`, `mailto:` or `geo:`. So a doubtful case such as `Av.Brasil` is left
  alone. A space from a field ends a link, and the page warns of that for the neighborhoods whose link
  breaks, whether the domain is typed or comes from another field.
- Import reads UTF-8 or Windows-1252, and refuses the whole list if one row is wrong, or if two headings
  could be the same column.
- In closing a gap, a tab or a no-break space counts as a space, and a letter or digit may be of any
  script. A separately typed accent counts as a letter. A value that's only spaces, of any width, is a
  blank, so an optional field fills in nothing for it.
- A blank field that isn't optional closes nothing, and another's gap doesn't reach past its placeholder.
- A link runs from one space to the next, so `a.example/posto-{Sala}` keeps its dash where Sala is
  optional and blank. All the commas at its end can be dropped, unless they're part of a protected word.
  With São João protected, `São {Sala} João` keeps both spaces.
- The editor's marks go by the previewed version, so a dash that's dropped there isn't marked as costly.
- A version that closes up to nothing takes no segments, and keeps its row in the export. One that's
  left with only line breaks or spaces is warned of too.
- Ctrl+Z in the message takes back a burst of typing, or an inserted field, at a time. It doesn't go back
  past a message that came from elsewhere: Undo, a renaming, starting over or another tab.
- A form isn't refused if its neighborhood is exactly as it was again, as after an Undo in the other tab.
  It is if the other tab removed a field that the neighborhood had a value for.
- If your saved work can't be read, the page opens the sample and says so, until you edit that. The
  browser then keeps the damaged text under the key `draft.unread`.
- With over 50 neighborhoods, the suggestion waits for a pause in the typing. With 500, a key takes
  one or two tenths of a second, or four with 20 fields in the message, and the suggestion can take a
  second or two.

## The code

The rules are in site/src, in files that have no state. Read them in this order: `alphabet`, `segments`,
`field`, `template`, `tokens`, `protection`, `gaps`, `changes`, `version`, `campaign`, `search` and
`advice`. `promises` follows a draft to its rows and its next bill, and site/src/proofs has lemmas.
`drafts` and `session` have the state, and site/src/views draws it. The plain model is model.tests, and
steps.tests compares the page with it.

The tables, tabs, dialogs, toasts, tooltips, chips, file drop, shortcuts and Undo are Stet's own parts. These
weren't used:
- extra/code_view's `CodeField` doesn't wrap lines and has one kind of mark, and the editor needs several.
- extra/diff_view shows two texts, where the phone has to show just what's sent, with its costly characters.
- extra/panes fills a fixed space, and this page scrolls beside a phone of one width.
