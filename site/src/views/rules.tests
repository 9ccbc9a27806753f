import test_tabs { BrowserTab, css, open_tab }
import ../visits { approve, open_with, sent_texts, total, town }

with test_tabs

// Opens the rules with the suggestion applied, which makes the total R$ 126.00.
fn open_rules() -> BrowserTab {
  tab = open_with(town())
  tab.click("Apply the suggestion")
  tab.click("Rules")
  tab
}

test "protecting a word takes effect at once, and unprotecting one only offers a saving" {
  tab = open_rules()
  tab.type("Words to protect", "goiás")
  tab.press("enter")
  expect total(tab) == "R$ 166.00"
  tab.click("Remove: São João")
  expect total(tab) == "R$ 166.00" and tab.is_visible("Save R$ 3.00")
}

test "a change that loses its approval is no longer made or suggested" {
  tab = open_rules()
  tab.click("Remove Avenida")
  expect total(tab) == "R$ 146.00"
  tab.click("Cedilla")
  expect total(tab) == "R$ 266.00" and tab.is_visible("No saving to suggest")
}

test "a newly approved abbreviation is suggested if it saves" {
  tab = open_rules()
  approve(tab, " vacinação ", "V.")
  expect tab.texts(css(".abbreviations li")) == ["Avenida → Av.", "Rua → Rª", "vacinação → V."]
  expect tab.is_visible("No saving to suggest") and tab.value("Full form") == ""
  approve(tab, "Pará", "P")
  expect tab.is_visible("Save R$ 3.00")
}

test "an abbreviation that makes no sense is refused, with the reason" {
  tab = open_rules()
  approve(tab, "Doutor", " ")
  expect tab.is_visible("Fill in both forms.")
  approve(tab, "Dr.", "Doutor")
  expect tab.is_visible("The short form has to be shorter than the full one.")
  approve(tab, "AVENIDA", "A.")
  expect tab.is_visible("That already has an abbreviation. Remove it first.")
  expect tab.count(css(".abbreviations li")) == 2
}

test "a link as a short form is sent as it was approved, in a message in capitals" {
  tab = open_tab("/")
  tab.click("Rules")
  approve(tab, "site da prefeitura", "v.example/aB3x")
  opening = "VACINA NESTE SABADO, DAS 8H AS 17H, PARA IDOSOS, GESTANTES E PROFESSORES, EM TODOS OS "
    + "POSTOS DA CIDADE. LEVE O SEU DOCUMENTO COM FOTO. AGENDE NO"
  tab.type("Message", "{opening} SITE DA PREFEITURA")
  expect total(tab) == "R$ 49,920.00"
  tab.click("Apply the suggestion")
  expect sent_texts(tab)[0] == "{opening} v.example/aB3x" and total(tab) == "R$ 24,960.00"
}
