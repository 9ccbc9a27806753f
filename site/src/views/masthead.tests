import test_tabs
import ../fixtures { dated, padded }
import ../visits { export_file, open_with, town }

with test_tabs

test "the export has each message as it was counted" {
  tab = open_with(town())
  tab.click("Apply the suggestion")
  lines = export_file(tab).lines()
  expect lines.size == 4
  expect lines[2].ends_with(",200,{padded("Vacinacao: Av. Goias", 160)},GSM-7,1,20.0000")
  expect lines[3].ends_with(",30,{padded("Vacinação: São João Pará", 80)},UCS-2,2,6.0000")
}

test "the export ends with what's filled in for each field, used or not, before any changes" {
  var draft = dated()
  _ = draft.fields.add(`Obs, "se houver"`, usual: "não")
  tab = open_with(draft)
  tab.click("Apply the suggestion")
  expect export_file(tab).lines() == [
    `neighborhood,clinic,address,phones,message,encoding,segments,cost,Data,Horário,"Obs, ""se houver"""`,
    `Centro,UBS Central,,1000,"Vacina em Centro: sabado, 16/01, das 8h às 17h. Leve documento com foto.",`
      + `GSM-7,1,80.0000,"sábado, 16/01",8h às 17h,não`,
    `Lapa,UBS Lapa,,2000,"Vacina em Lapa: domingo, 17/01, das 9h às 13h. Leve documento com foto.",`
      + `GSM-7,1,160.0000,"domingo, 17/01",9h às 13h,não`,
  ]
}
