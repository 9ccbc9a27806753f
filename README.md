# Text Message Cost Editor

This page helps a city write a bulk text message and pay less for it. It fills in each neighborhood's
clinic and address, shows what the whole campaign will cost, and suggests the approved abbreviations and
accent removals that lower the bill.

A provider charges by the *segment*, which is one text's worth of characters. A segment holds 160
characters of the basic messaging alphabet. One *costly* character from outside that alphabet, such as
ã, puts the whole message in Unicode, where a segment holds only 70. A longer message is split into
segments of 153, or 67 in Unicode, and every phone is charged for each of them.

The page has no server and sends no texts. It saves your work in the browser. It's written in Stet, whose
pages are experimental, and it has only been tried in Chromium.

## Getting started

Run `stet run --watch` in this folder, and open the address that it prints. The page starts with a
made-up city, whose total is **R$ 70,072.00**. If it shows other work, press *Start over from the sample*.

Each building in the bill is a neighborhood, as wide as its audience, with a floor for each segment. Click
one to see its *version* of the message on the phone, and why that costs what it does. Then press *Apply the
suggestion*. It turns on 14 accent removals and 4 abbreviations, and the total falls to **R$ 29,936.00**.

Now make a campaign of your own.

1. Open *Neighborhoods*, press *Import*, paste this list, and press *Replace the list*. The page says that
   it added Referência to your fields.

```
Bairro;Posto;Referência;Público
Centro;UBS Central;ao lado da escola;1.000
Lapa;UBS Lapa;;2.000
```

2. Replace the message with this one. Its ã makes each version two segments, so 3,000 phones at R$ 0.08 a
   segment cost **R$ 480.00**.

```
Amanhã tem vacina no bairro {neighborhood}, na {clinic}, {Referência}. Leve documento com foto.
```

3. The page warns that `{Referência}` is blank for Lapa. Open *Fields*, and turn on *Optional* beside it.
   That closes the gap in Lapa's text.
4. Press *Apply the suggestion*. Amanhã is now sent as Amanha, and the total is **R$ 240.00**.
5. Press *Export messages*, which gives you messages.csv for your sending service.

```
neighborhood,clinic,address,phones,message,encoding,segments,cost,Referência
Centro,UBS Central,,1000,"Amanha tem vacina no bairro Centro, na UBS Central, ao lado da escola. Leve documento com foto.",GSM-7,1,80.0000,ao lado da escola
Lapa,UBS Lapa,,2000,"Amanha tem vacina no bairro Lapa, na UBS Lapa. Leve documento com foto.",GSM-7,1,160.0000,
```

You can also switch changes one at a time under *Changes*, and edit the list under *Neighborhoods*. Under
*Rules*, you protect words and approve abbreviations and accent removals.

## What is proved, and what is only tested

A version's text *as written* is your message, filled in and with its gaps closed, before any change. What
is proved holds for every message and every list, starting from the list as the page holds it. The proofs
say what an answer is, and don't rule out a crash or a hang on the way to it.

These things are proved:
- **Segment counts are exact.** A message is in Unicode just when it has a costly character, and is split
  at the sizes above. Each character is in exactly one segment, even if it takes two places, and no other
  split has fewer segments.
- **The bill adds up.** Each row is billed once, for the segments of the text that it's sent times its
  audience, and the rows add up to the total before rounding. The phone, the export, each change's saving
  and the suggestion go by that same text. The export has the same rows, and your fields' values.
- **Each neighborhood gets its own text.** It has that neighborhood's values or else the usual ones, and
  each gap is closed by the five rules below.
- **Closing a gap changes nothing else.** Only spaces, commas and dashes that you typed are dropped. A
  letter or a digit never loses the space before it, unless it then begins its line. Where a space is
  dropped after something on its line, only closing punctuation is left before the next one. A text with
  no optional blank loses nothing, and making a field optional changes neither the text as written nor the
  protected values of a neighborhood that has a value for it.
- **No phone gets an altered text unless that saves a segment.** A version is sent with the changes that
  are on just when it then has fewer segments, and otherwise exactly as written. So changes never raise the
  bill. The preview gives a reason just when a change that's on fits a version but is held back.
- **Links, protected words and protected fields are never altered.** Each is sent exactly and in one
  piece, whichever gaps are closed and whichever changes are on. Only commas at a link's end may go. Every
  word, space or symbol with any part of one is *locked*, and nothing else is.
- **Only approved changes are made.** Each is offered wherever it fits and nothing is locked. In a version
  that's sent with changes, each one that's on is made whole, unless one that overlaps it is made instead.
  A removal replaces only costly characters, as approved, and a short form gains capitals only where the
  rule below allows.
- **A change is recommended only if it lowers the total.** Each switch that the suggestion asks for is
  needed, and no single further one would save anything. It's never worse than turning on every change, or
  every one that writes no costly character, and the search always ends. Applying it gives the total that
  it promised, and leaves your message, neighborhoods and rules alone. A change is marked *Suggested* or
  *Turn off* just when the suggestion switches it, and switching one leaves the others as they were.
- **Edits lose nothing else.** A refused new field, renaming, removal or import leaves your work as it
  was. No two fields have exactly the same name, and there are never more than 20 of yours. A
  neighborhood's form is refused just when the list no longer has it as the form opened it, and then changes
  nothing. Saving, adding or removing a neighborhood keeps all the others.

Two rules are checked on every call. An audience and a price are checked as they're entered or loaded. A
renaming is refused unless the rewritten message has the same words and fields, and it's proved that one
which passes leaves every text as written, value and setting as it was, with the same values protected.

These things are only tested:
- The list of characters in the basic alphabet is compared with Perl's Encode::GSM0338, for every Unicode
  character. Tests also cover which characters count as spaces, dashes and closing punctuation.
- Cutting a text into words is proved to lose nothing, but where it's cut and how words match are tested,
  as is whether the definition of a link covers real addresses. A slip there could hide a link or a
  protected word from the proofs, though not a protected field's value.
- Tests check which plain letter each accented one becomes, which capitals a short form gains, and that
  the longest abbreviation wins.
- Trying every combination on small campaigns tests that the suggestion is the cheapest of all.
- Tests check the other rules for names, which edits and lists are refused, that an imported list gives
  every neighborhood in it, and that removing a field changes no text.
- The screen is outside the proofs. That includes whether each button and figure uses the right proved
  function, the editor's marks, the words of each reason, rounding to centavos, the warnings, the notice of
  an import, saving, working in two tabs, Undo and Ctrl+Z.

## Rules and limits

### The alphabet and the price
- The basic alphabet is GSM 7-bit with its extension table. Ask your provider whether it uses the
  Portuguese shift table or removes accents itself, since its counts would then differ.
- The price follows the browser's notation. A browser that's set to English doesn't take `0,10`. The box
  goes back to the old price, perhaps with no message, and an export uses that price.

### Fields
- You can have up to 20 fields of your own. `{neighborhood}`, `{clinic}` and `{address}` don't count
  toward that, can't be renamed or removed, and have no usual value.
- A placeholder is filled in when it's spelled exactly as the field's name. Its own letters and spaces
  cost nothing and break no link. A value that has a placeholder in it is plain text.
- A name is trimmed, and has 1 to 40 characters, on one line, with no braces. Ignoring case and accents,
  it can't be another field's, a heading that import knows, or one of the export's.
- A *usual value* is filled in wherever a neighborhood's own is blank. A value that's only spaces, of any
  width, is blank.
- Renaming rewrites the message's placeholders, and may give a field another spelling of its own name, such
  as DATA. It's refused whenever the message already has the new placeholder, even with no neighborhoods.
  Adding or importing a field isn't refused for that, and fills the placeholder in.
- A field that the message uses can't be removed.

### Optional fields and their gaps
Any field can be optional. None is at first, and the switch outlasts a renaming or an import. Where an
optional field is blank and has no usual value, nothing is filled in, and its gap is closed by five rules:
1. The spaces, commas and dashes (`-`, `–` and `—`) that you typed straight before it are dropped. A tab or
   a no-break space counts as a space.
2. If nothing is then left before it on its line, so are those that you typed straight after it.
3. Nothing is dropped if the filled-in text has a letter or a digit straight after the blank. That may be
   of any script, and a separately typed accent counts as a letter.
4. Dropping stops at any character of a link or a protected word, as found in the filled-in text before any
   gap is closed. So `a.example/posto-{Sala}` keeps its dash, and with São João protected, `São {Sala} João`
   keeps both spaces. All the commas at a link's end can be dropped, unless they're in a protected word.
5. Where there's a space to drop before the blank, the gap is closed only if nothing but quotation marks
   and `.,;:!?…)]` follows the blank, up to the next space or the line's end.

Gaps are closed from left to right, whether or not that saves a segment. Line breaks, brackets, other
punctuation and the fields' values stay. A blank field that isn't optional closes nothing, and another's gap
doesn't reach past its placeholder. The editor's marks go by the previewed version, so a dash that's dropped
there isn't marked as costly. A version that closes up to nothing takes no segments.

### Links, protected words and protected fields
- A link is all that's between two spaces, if it has `://`, a domain name or an IP address, or goes on after
  `tel:`, `sms:`, `smsto:`, `mailto:` or `geo:`. So a doubtful case such as `Av.Brasil` is left alone.
- Other addresses, such as `whatsapp:send?text=Olá` and `intranet:80/vacinação`, aren't links, and nor are
  hashtags and @names. They can lose their accents, so protect each one that has to stay.
- Protected words and abbreviations match whole words as they read: in any case, spacing or encoding, with
  any style of dash, apostrophe or quotes, and whatever invisible characters they have. Otherwise the
  spelling has to be the same, so país isn't pais, and São João doesn't cover Sao João, São-João or
  #SãoJoão.
- Any field can be protected, which covers its usual value too. A change that would touch any part of its
  value isn't made or counted there, though the same words elsewhere can change. A word that's only partly
  from a protected field, as in `{Sala}ção`, is kept and underlined whole.

### Changes and the suggestion
- Your message stays in the editor as you typed it. Changes are made, and gaps closed, in each version.
- A change is on or off for the whole campaign, and a version gets all that are on, or none. A change stays
  on if its word or its approval goes away and comes back, and the suggestion may leave one on that saves
  nothing.
- A short form has to be shorter than the full one, and may share the period that follows it. It gains
  capitals only if the words that it replaces have some, and never if it has a link or a protected word.
- An abbreviation also fits where you may not mean it. `Rua` → `R.` fits `situação de rua`, and the
  suggestion only counts its changes, so read the preview.
- An accent removal is for one word, and is offered only if it leaves no costly character there. Plain
  quotes, dashes and spaces count as removals. `°`, `…` and `´` have none, and `°` → `o` or `…` → `...` can't
  be approved, since they aren't shorter. So type `nº`, and not `n°`.
- A separately typed accent is costly, even on é. Joining it to its letter is offered as a removal that
  needs no approval, and every removal puts its word in that standard form.
- Beside a switch, *Versions* counts those that the change fits, whether it's off, made or held back.
  *Saving* counts only what's really sent.
- The suggestion may miss the cheapest combination if more than eight abbreviations in use overlap or could
  add a segment, since trying them all would double the wait for each further one. No percentage bounds the
  miss. In 1,500 made-up towns with about ten of those, it missed 9 times, by 3% to 11%.

### Warnings
Warnings go by what's filled in. The page warns of these things:
- A placeholder names no field, or a field that isn't optional is blank.
- A space from a field breaks a link, whether the domain is typed or comes from another field. The page
  can't tell if both are in the same field, since `vacina.example ou 156` may be just what's meant.
- A version closes up to nothing, or to only line breaks and spaces. The warning names its neighborhood.
- A row is repeated, whether it was imported or typed. That's a row with another's name, clinic and address,
  and the same in each of your fields that the message uses, ignoring case. It's named, kept and billed.

### Import
- A list can be pasted, or be a file in UTF-8 or Windows-1252. It needs columns for the neighborhood and
  the phones, and may have the clinic and the address. In Portuguese, those are *bairro*, *público*, *posto*
  and *endereço*.
- Every other column is kept as a field. A heading that matches a field, ignoring case and accents, fills
  it, and a field with no column stays, with blank values. A column whose heading can't be a name is left
  out.
- A notice then names the fields that were added, those of your own that had no column, and each column
  that was left out with values in it, by its number if it has no heading. The notice outlasts a reload, and
  stays until you dismiss it, edit or press Undo.

One mistake refuses the whole list, and the page names one at a time. A list is refused for these:
- Two headings could be the same column or field, or you'd have more than 20 fields.
- A row has no name, no whole number of phones, or more cells than there are headings.
- A row's neighborhood is Total, Subtotal or Total geral, in any case, with or without a colon after it.
- A cell is a ditto mark, which opens with `"` and has the separator or the line's end next, ignoring
  spaces. In a list with tabs, any quotation marks that run cells together are refused too.
- A row of a comma-separated list has a comma and then a space, or a no-break space, outside quotes, and the
  headings don't.

Some mistakes go unseen, so look over the rows:
- A stray separator shifts the cells after it, and the row is taken unless that breaks a rule above. This
  happens with a semicolon (`8h; 17h`), with a comma that has no space after it (`Avenida Brasil,120`), and
  with any comma if one in the headings has a space. `Centro,48,200` can be billed as 48 phones.
- A quotation mark that opens a cell and has text next, as in `"Seu Zé`, is closed by a later one that ends
  a cell, as in `Sala 5"` or a ditto mark. All that's between them becomes one cell, so the neighborhoods
  there are lost, unless the joined row breaks a rule above. A `""` is read as a blank, and `"Lima"` loses
  its marks. A curly ditto mark, or a mark in the middle of a cell, is sent as it is.
- Garbled accents are taken as they are. One bad byte has a whole UTF-8 file read as Windows-1252, which
  gives `SÃ£o JoÃ£o`, and Mac Roman and MS-DOS files are garbled too.
- The notice doesn't name a missing clinic or address column. If that field is optional, nothing warns of
  it either, and `Vá ao {clinic}, hoje` is sent as `Vá ao, hoje`.

### Export
- The export has a row for every neighborhood, even one with no text. After its eight columns comes one for
  each of your fields, oldest first, with the value that's filled in, before any changes.
- It's for a sending service, so its cells are exact. A spreadsheet would run one that starts with `=` as a
  formula.
- Import refuses an export if a message in it begins with a space, or if a message or a value begins with a
  comma or a line break. Those look like a stray comma and a ditto mark.

### Undo, saving and other tabs
- *Undo* takes back the last 100 edits, one at a time. A burst of typing is one edit, and so is each edit of
  a field. A reload ends that history, and so does a save in another tab, whose work Undo leaves alone.
- Ctrl+Z in the message takes back only a burst of typing or an inserted field, up to 100 times, and
  Ctrl+Shift+Z or Ctrl+Y redoes it. It doesn't go back past a message that came from Undo, a renaming,
  starting over or another tab.
- Ctrl+Z in the price box after the page's Undo can show `0.08000.0800`, which is then refused.
- A neighborhood's form can't save or remove it once another tab has changed it, even by removing a field
  that it had a value for. The form works again if the neighborhood is back exactly as it was, as after an
  Undo there. A field's form is refused once another tab has changed its name or usual value.
- If your saved work can't be read, the page opens the sample and says so, until you edit that. The browser
  then keeps the damaged text under the key `draft.unread`.

### Speed
With over 50 neighborhoods, the suggestion waits for a pause in the typing. With 500, a key takes one or two
tenths of a second, or up to four with 20 fields in the message, and the suggestion can take a second or
two. With a gap in every version, a key takes about a quarter longer. Typing keeps up at 1,000 neighborhoods
and lags at 2,000. At 5,000, a key takes nearly a second, and the suggestion about half a minute.

## The code

To check everything, run `stet prove --thorough` and then `stet test --thorough --scripts`.

- **The rules** are in site/src, in files that have no state. Read them in this order: `alphabet`,
  `segments`, `field`, `template`, `tokens`, `masks`, `protection`, `gaps`, `changes`, `version`, `campaign`,
  `search` and `advice`. A `draft` is all that the writer has entered. `sheet` cuts a list into cells,
  `importing` makes neighborhoods of them, and `exporting` writes the messages.
- **The state** is in site/src/state. `saving` keeps the draft, and every edit goes through `edits`, which
  keeps the two `histories`. `import_notice` has the last import's notice, and `session` has what follows
  from the draft. site/src/views draws it all.
- **The proofs** are mostly claims beside the code. `gap_rule` states the rule that `gaps` is proved to
  follow, `promises` follows a draft to its rows and its next bill, and site/src/proofs has the lemmas.
- **The tests** are beside what they test, and share the helpers in fixtures.tests, lists.tests and
  visits.tests. model.tests is a plain model, which fills in, changes and counts texts by its own logic.
  steps.tests takes random steps on the page, and compares the bill, the export and the suggestion with that
  model after each. app.tests clicks and types anything, and checks the bill, the phone and the suggestion
  against the saved draft. It also follows the example above.

Never merge a spec function or the plain model with the code that it checks, since one slip would then
change both.

The tables, tabs, dialogs, toasts, tooltips, chips, file drop, shortcuts and Undo are Stet's own parts. These
weren't used:
- extra/code_view's `CodeField` doesn't wrap lines and has one kind of mark, and the editor needs several.
- extra/diff_view shows two texts, where the phone has to show just what's sent, with its costly characters.
- extra/panes fills a fixed space, and this page scrolls beside a phone of one width.
