# Reviews

The ticket "Five ways to send the wrong text or lose a neighborhood" dealt with the bugs and questions of
both reviews below. README.md says what holds today.

## 2027-01-08, after "Optional fields leave no gap"

I read the rules, the state and the views, and tried the built page in Chromium:
- 400 random messages for 16 neighborhoods, with optional and protected fields, emoji and `€`, against a
  model of my own for closing gaps and counting segments. The rows and the bill always agreed with it.
  The suggestion was applied 81 times, gave the total that it promised, and left links and protected
  values alone.
- About 30 odd lists, pasted and as files, prices and audiences in Brazilian notation, dead keys, double
  clicks, Undo across an import and a fresh start, two tabs, a full storage and a damaged draft.
- Up to 5,000 neighborhoods. Typing keeps up at 1,000. At 2,000, 25 keys typed in 5 s took 10 s to show,
  and at 5,000 they took 21 s, with the suggestion 36 s after that.

### Bugs

**1. Ditto marks in a list with semicolons or commas lose a neighborhood, with no warning.** With the
message `Vacina em {neighborhood}: {Referência}.`, import this, written like the dialog's own example:

    Bairro;Referência;Público
    Centro;escola;1000
    Lapa;";2000
    Sé;";3000
    Luz;praça;4000

- *Right:* four neighborhoods and R$ 800.00, or a refusal. README.md says that one wrong row refuses the
  list, and the same list with tabs is refused: "Row 3 has a quotation mark that runs its cells together."
- *Seen:* the list is taken. Sé is gone, Lapa has Sé's 3,000 phones, and the total is R$ 640.00. The
  export sends Lapa `Vacina em Lapa: ;2000 Sé;.` Commas or bars in place of the semicolons do the same.
  It takes a list written by hand, since a spreadsheet escapes the marks when it saves one.

**2. Saving a neighborhood's form can erase a different neighborhood that another tab added.** Open the
sample in two tabs. In the first, open *Edit Beira-Rio*, the last row. In the second, remove Beira-Rio,
and add Vila Sul with 9,000 phones. In the first, set the phones to 5400 and press *Save*.

- *Right:* Vila Sul stays, since nobody edited or removed it. The save is refused, as a field's is
  ("That field has been removed."), or else Beira-Rio comes back beside it.
- *Seen:* Beira-Rio takes Vila Sul's place, so Vila Sul is gone from the list and the saved work. Nothing
  says so, and Undo is disabled in the tab that added it.

An open form loses the other tab's work in two lesser ways. If the second tab changes Centro's address
while the first changes only its phones, the old address comes back. If the second imports a new list
that has Centro, saving the first's form adds Centro again, and both are billed.

### For the owner to decide

Each of these follows the ticket or a choice in README.md, and could still hurt. In the first three, Ref
is optional and blank.

1. **Should closing a gap spare links and protected words, or warn?** SPEC.md says that they're never
   altered, and the ticket's rules for gaps make no exception for them. Those rules win, with no warning,
   even where the link is typed whole and a space sets it apart from the placeholder:

   | Message | Sent |
   |-|-|
   | `Agende em https://forms.example/aB3x- {Ref}` | `Agende em https://forms.example/aB3x` |
   | `Agende em vacina.example/agenda {Ref}(leve RG)` | `Agende em vacina.example/agenda(leve RG)` |
   | `Agende em {Ref}.vacina.example` | `Agende em.vacina.example` |
   | `Veja vacina.example/posto-{Ref}/mapa` | `Veja vacina.example/posto/mapa` |
   | `Doe sangue O-, {Ref}.`, with `O-` protected | `Doe sangue O.` |

2. **Should a space stay before a sign or a quotation mark too?** `Ligue {Ref}+55 11 3333-4444` is sent as
   `Ligue+55 11 3333-4444`, and `Vá ao posto {Ref}“Dona Maria”` as `Vá ao posto“Dona Maria”`.
3. **Should an empty text be warned of?** The message `{Ref}` exports a row with no text and no cost, so
   that neighborhood hears nothing.
4. **Should import say when an optional clinic or address has no column?** With the clinic optional, a
   list with no such column turns `Vá ao {clinic}, …` into `Vá ao, …` for everyone. The notice names only
   your own fields, and the warning of a blank is off.
5. **Does the settled limit on stray commas cover semicolons?** Under `Bairro;Público;Horário;Referência`,
   the row `Centro;10;8h; 17h` is taken with `17h` as its landmark. That limit can also shrink a bill:
   under `Bairro,Público,Referência`, `Centro,48,200` is billed as 48 phones.
6. **Should other kinds of link be locked?** `whatsapp:send?text=Olá` and `intranet:80/vacinação` are
   outside README.md's definition, and the suggestion takes their accents off.

## 2027-01-08, a second look at the same code

I looked where the review above didn't, and didn't try its two bugs again. All of this was in the built
page in Chromium, with real keys, clicks, pastes and downloads:
- The editor's own keys: 66 mixes of typing, cutting, pasting, inserting a field, Undo and Ctrl+Z.
- Protected words typed, pasted as a column, left without Enter, and alike but for accents. Abbreviations
  in capitals, as ordinary words, and with a link or a time in them.
- Files cut short, doubled, in other encodings, and chosen again after a change. Prices and audiences in an
  English and a Brazilian browser. Going Back to a tab after another had edited.
- Sorting and searching the tables, and then editing, removing or switching a row, which always hit the
  right one. The highlights kept the editor's text and height, for 100 random messages at four widths.
- The search with five more abbreviations that write a costly character. At 1,000 neighborhoods the
  suggestion took 2 s. The highest price and audience, for 400 neighborhoods, gave the right bill.

### Bugs

**1. Ctrl+Z in the editor can send the message twice over.** Open the sample. In the message, press Ctrl+A
and then Backspace. Press the page's *Undo*, which brings the message back. Click in it, and press Ctrl+Z.

- *Right:* the message stays, or goes back to something that it has been. It's only ever been the sample
  or empty, so the total is R$ 70,072.00 or nothing.
- *Seen:* the message is there twice, joined at its link: `… vacina.exampleSábado é dia de …`. That's
  saved and billed, at R$ 120,680.00. The page's *Undo* takes it back.

It also happens with no use of *Undo*. Clear the sample in the same way, press the button that inserts
`{neighborhood}`, and press Ctrl+Z to take that back. The field stays, and the deleted message is added
after it. After a reload, the export sends Centro `CentroSábado é dia de vacinação no bairro Centro! …`.
Ctrl+X does the same as Backspace. Where nothing was deleted first, Ctrl+Z just fails to take the field out.

**2. An approved short form is put in capitals even where that breaks its link.** In the sample, approve
`site da prefeitura` → `v.example/aB3x`. Write this on one line, and apply the suggestion:

    VACINA NESTE SABADO, DAS 8H AS 17H, PARA IDOSOS, GESTANTES E PROFESSORES, EM TODOS OS POSTOS DA
    CIDADE. LEVE O SEU DOCUMENTO COM FOTO. AGENDE NO SITE DA PREFEITURA

- *Right:* it ends in `v.example/aB3x`, or the change isn't made. README.md lets a short form gain
  capitals, but SPEC.md says that links are never altered, and case matters in a link's path.
- *Seen:* the export ends in `V.EXAMPLE/AB3X`, with no warning, while *Changes* still lists
  `v.example/aB3x`. It takes a link as a short form, which will be rare.

A short form can also gain capitals that nobody typed. With `08:00 – 17:00` → `8h-17h` approved, a message
in lower case that has `08:00 - 17:00`, with a plain dash, is sent with `8H-17H`.

### For the owner to decide

1. **Should an abbreviation with a capital fit a word in lower case?** README.md says that it does. So the
   sample's `Rua` → `R.` makes `pessoas em situação de rua,` into `pessoas em situacao de R.,`, and the
   suggestion asked for that in a message of 161 characters. It said only "1 abbreviation".
2. **Should `°`, `…` and a `´` used as an apostrophe have removals?** A Brazilian keyboard has both `°` and
   `º`, which look alike. A message of 90 characters with `nº 18` is brought down to one segment. With
   `n° 18` it stays at two, with "No saving to suggest", though the preview does name the `°`. Approving
   `°` → `o` or `…` → `...` is refused, since the short form isn't shorter.
3. **Should import warn of accents that look garbled?** One bad byte has a whole UTF-8 file read as
   Windows-1252, as when it's cut in the middle of a letter, or has a row added in that encoding. If its
   headings have no accents it's taken, and every `São João` becomes `SÃ£o JoÃ£o`. Mac Roman and MS-DOS
   files are taken too, as `S‹o Jo‹o` and `SÆo JoÆo`. The garbled text can be seen, but nothing points to it.
4. **Should the price take a decimal comma in any browser?** In one set to English, type `0,10` and click
   *Export messages*. The price goes back to 0.0800 with no message, and the export uses that. In one set
   to Brazilian Portuguese, `0,10` is taken.
