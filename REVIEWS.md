# Reviews

## 2027-01-08, after "Optional fields leave no gap"

I read the rules, the state and the views, and tried the built page in Chromium:
- 400 random messages for 16 neighborhoods, with optional and protected fields, emoji and `€`, against a
  model of my own for closing gaps and counting segments. The rows and the bill always agreed with it.
  The suggestion was applied 81 times, gave the total that it promised, and left links and protected
  values alone.
- About 30 odd lists, pasted and as files, prices and audiences in Brazilian notation, dead keys, double
  clicks, Undo across an import and a fresh start, two tabs, a full storage and a damaged draft.
- Up to 5,000 neighborhoods. Typing keeps up at 1,000. At 2,000, 25 keys typed in 5 s took 10 s to show,
  and at 5,000 they took 21 s, with the suggestion 36 s after that.

### Bugs

**1. Ditto marks in a list with semicolons or commas lose a neighborhood, with no warning.** With the
message `Vacina em {neighborhood}: {Referência}.`, import this, written like the dialog's own example:

    Bairro;Referência;Público
    Centro;escola;1000
    Lapa;";2000
    Sé;";3000
    Luz;praça;4000

- *Right:* four neighborhoods and R$ 800.00, or a refusal. README.md says that one wrong row refuses the
  list, and the same list with tabs is refused: "Row 3 has a quotation mark that runs its cells together."
- *Seen:* the list is taken. Sé is gone, Lapa has Sé's 3,000 phones, and the total is R$ 640.00. The
  export sends Lapa `Vacina em Lapa: ;2000 Sé;.` Commas or bars in place of the semicolons do the same.
  It takes a list written by hand, since a spreadsheet escapes the marks when it saves one.

**2. Saving a neighborhood's form can erase a different neighborhood that another tab added.** Open the
sample in two tabs. In the first, open *Edit Beira-Rio*, the last row. In the second, remove Beira-Rio,
and add Vila Sul with 9,000 phones. In the first, set the phones to 5400 and press *Save*.

- *Right:* Vila Sul stays, since nobody edited or removed it. The save is refused, as a field's is
  ("That field has been removed."), or else Beira-Rio comes back beside it.
- *Seen:* Beira-Rio takes Vila Sul's place, so Vila Sul is gone from the list and the saved work. Nothing
  says so, and Undo is disabled in the tab that added it.

An open form loses the other tab's work in two lesser ways. If the second tab changes Centro's address
while the first changes only its phones, the old address comes back. If the second imports a new list
that has Centro, saving the first's form adds Centro again, and both are billed.

### For the owner to decide

Each of these follows the ticket or a choice in README.md, and could still hurt. In the first three, Ref
is optional and blank.

1. **Should closing a gap spare links and protected words, or warn?** SPEC.md says that they're never
   altered, and the ticket's rules for gaps make no exception for them. Those rules win, with no warning,
   even where the link is typed whole and a space sets it apart from the placeholder:

   | Message | Sent |
   |-|-|
   | `Agende em https://forms.example/aB3x- {Ref}` | `Agende em https://forms.example/aB3x` |
   | `Agende em vacina.example/agenda {Ref}(leve RG)` | `Agende em vacina.example/agenda(leve RG)` |
   | `Agende em {Ref}.vacina.example` | `Agende em.vacina.example` |
   | `Veja vacina.example/posto-{Ref}/mapa` | `Veja vacina.example/posto/mapa` |
   | `Doe sangue O-, {Ref}.`, with `O-` protected | `Doe sangue O.` |

2. **Should a space stay before a sign or a quotation mark too?** `Ligue {Ref}+55 11 3333-4444` is sent as
   `Ligue+55 11 3333-4444`, and `Vá ao posto {Ref}“Dona Maria”` as `Vá ao posto“Dona Maria”`.
3. **Should an empty text be warned of?** The message `{Ref}` exports a row with no text and no cost, so
   that neighborhood hears nothing.
4. **Should import say when an optional clinic or address has no column?** With the clinic optional, a
   list with no such column turns `Vá ao {clinic}, …` into `Vá ao, …` for everyone. The notice names only
   your own fields, and the warning of a blank is off.
5. **Does the settled limit on stray commas cover semicolons?** Under `Bairro;Público;Horário;Referência`,
   the row `Centro;10;8h; 17h` is taken with `17h` as its landmark. That limit can also shrink a bill:
   under `Bairro,Público,Referência`, `Centro,48,200` is billed as 48 phones.
6. **Should other kinds of link be locked?** `whatsapp:send?text=Olá` and `intranet:80/vacinação` are
   outside README.md's definition, and the suggestion takes their accents off.
