// The campaign that a first visit opens with. The city and its clinics are made up.
import ./accents { Accent }
import ./changes { Abbreviation, Policy }
import ./draft { Draft }
import ./neighborhood { Audience, Neighborhood }

const message = `Sábado é dia de vacinação no bairro {neighborhood}! Vá à {clinic}, {address}, `
  + "das 8h às 17h, com o cartão do SUS. vacina.example"

const places: List<(Text, Text, Text, Audience)> = [
  ("Centro", "Unidade Básica de Saúde Central", "Avenida Brasil, 120", 48_200),
  ("Jardim América", "Unidade Básica de Saúde América", "Rua das Acácias, 45", 36_500),
  ("São João", "Policlínica São João", "Rua do Porto, 310", 21_400),
  ("Boa Vista", "Clínica da Família Boa Vista", "Avenida Getúlio Vargas, 900", 31_800),
  ("Vila Nova", "UBS Vila Nova", "Rua Sete, 18", 27_300),
  ("Conceição", "Unidade Básica de Saúde Doutor Lima", "Praça da Matriz, 2", 24_900),
  ("Bela Vista", "UBS Bela Vista", "Rua Goiás, 77", 19_600),
  ("Santa Luzia", "Policlínica Santa Luzia", "Estrada Velha, sem número", 17_200),
  ("Aparecida", "Unidade Básica de Saúde Nossa Senhora Aparecida", "Rua Bahia, 501", 15_800),
  ("Industrial", "UBS Industrial", "Avenida das Nações, 2300", 14_100),
  ("Maracanã", "Unidade Básica de Saúde Maracanã", "Avenida Presidente Dutra, 1450", 9_700),
  ("Lagoa Azul", "UBS da Lagoa", "Travessa do Sol, 9", 12_400),
  ("Primavera", "Clínica da Família Professora Ana Néri", "Rua dos Ipês, 64", 11_300),
  (
    "Alto da Serra",
    "Unidade Básica de Saúde Doutor Oswaldo Cruz",
    "Rodovia dos Tropeiros, quilômetro 12",
    8_600,
  ),
  ("Cruzeiro", "UBS Cruzeiro", "Rua Pará, 230", 7_900),
  ("Beira-Rio", "UBS Beira-Rio", "Rua da Ponte, 5", 5_300),
]

const abbreviations: List<(Text, Text)> = [
  ("Unidade Básica de Saúde", "UBS"),
  ("Clínica da Família", "CF"),
  ("Avenida", "Av."),
  ("Rua", "R."),
  ("Praça", "Pça."),
  ("Travessa", "Tv."),
  ("Rodovia", "Rod."),
  ("quilômetro", "km"),
  ("sem número", "s/nº"),
  ("Nossa Senhora", "N. Sra."),
  ("Doutor", "Dr."),
  ("Professora", "Profª"),
  ("Presidente", "Pres."),
]

pub fn vaccination_day() -> Draft {
  Draft {
    message,
    places: List.filled_by(places.size, id => {
      (name, clinic, address, audience) = places[id]
      Neighborhood { id, name, clinic, address, audience }
    }),
    policy: Policy {
      abbreviations: abbreviations.map(((long, short)) => Abbreviation { long, short }),
      accents: Accent.all,
      protected: ["SUS", "São João", "Maracanã"],
    },
    price: 0.08,
  }
}
