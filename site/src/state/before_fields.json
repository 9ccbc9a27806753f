{"message":"Sábado é dia de vacinação no bairro {neighborhood}! Vá à {clinic}, {address}, das 8h às 17h, com o cartão do SUS. vacina.example","places":[{"id":0,"name":"Centro","clinic":"Unidade Básica de Saúde Central","address":"Avenida Brasil, 120","audience":48200},{"id":1,"name":"Jardim América","clinic":"Unidade Básica de Saúde América","address":"Rua das Acácias, 45","audience":36500},{"id":2,"name":"São João","clinic":"Policlínica São João","address":"Rua do Porto, 310","audience":21400},{"id":3,"name":"Boa Vista","clinic":"Clínica da Família Boa Vista","address":"Avenida Getúlio Vargas, 900","audience":31800},{"id":4,"name":"Vila Nova","clinic":"UBS Vila Nova","address":"Rua Sete, 18","audience":27300},{"id":5,"name":"Conceição","clinic":"Unidade Básica de Saúde Doutor Lima","address":"Praça da Matriz, 2","audience":24900},{"id":6,"name":"Bela Vista","clinic":"UBS Bela Vista","address":"Rua Goiás, 77","audience":19600},{"id":7,"name":"Santa Luzia","clinic":"Policlínica Santa Luzia","address":"Estrada Velha, sem número","audience":17200},{"id":8,"name":"Aparecida","clinic":"Unidade Básica de Saúde Nossa Senhora Aparecida","address":"Rua Bahia, 501","audience":15800},{"id":9,"name":"Industrial","clinic":"UBS Industrial","address":"Avenida das Nações, 2300","audience":14100},{"id":10,"name":"Maracanã","clinic":"Unidade Básica de Saúde Maracanã","address":"Avenida Presidente Dutra, 1450","audience":9700},{"id":11,"name":"Lagoa Azul","clinic":"UBS da Lagoa","address":"Travessa do Sol, 9","audience":12400},{"id":12,"name":"Primavera","clinic":"Clínica da Família Professora Ana Néri","address":"Rua dos Ipês, 64","audience":11300},{"id":13,"name":"Alto da Serra","clinic":"Unidade Básica de Saúde Doutor Oswaldo Cruz","address":"Rodovia dos Tropeiros, quilômetro 12","audience":8600},{"id":14,"name":"Cruzeiro","clinic":"UBS Cruzeiro","address":"Rua Pará, 230","audience":7900},{"id":15,"name":"Beira-Rio","clinic":"UBS Beira-Rio","address":"Rua da Ponte, 5","audience":5300}],"policy":{"abbreviations":[{"long":"Unidade Básica de Saúde","short":"UBS"},{"long":"Clínica da Família","short":"CF"},{"long":"Avenida","short":"Av."},{"long":"Rua","short":"R."},{"long":"Praça","short":"Pça."},{"long":"Travessa","short":"Tv."},{"long":"Rodovia","short":"Rod."},{"long":"quilômetro","short":"km"},{"long":"sem número","short":"s/nº"},{"long":"Nossa Senhora","short":"N. Sra."},{"long":"Doutor","short":"Dr."},{"long":"Professora","short":"Profª"},{"long":"Presidente","short":"Pres."}],"accents":["tilde","acute","circumflex","cedilla","grave","ordinal","punctuation"],"protected":["SUS","São João","Maracanã"]},"price":0.0800,"accepted":[{"kind":"accent","from":"Sábado","to":"Sabado"},{"kind":"accent","from":"vacinação","to":"vacinacao"},{"kind":"accent","from":"Vá","to":"Va"},{"kind":"abbreviation","from":"Unidade Básica de Saúde","to":"UBS"},{"kind":"accent","from":"cartão","to":"cartao"},{"kind":"accent","from":"Acácias","to":"Acacias"},{"kind":"accent","from":"Policlínica","to":"Policlinica"},{"kind":"abbreviation","from":"Clínica da Família","to":"CF"},{"kind":"accent","from":"Getúlio","to":"Getulio"},{"kind":"accent","from":"Conceição","to":"Conceicao"},{"kind":"accent","from":"Praça","to":"Praca"},{"kind":"accent","from":"Goiás","to":"Goias"},{"kind":"accent","from":"número","to":"numero"},{"kind":"accent","from":"Nações","to":"Nacoes"},{"kind":"accent","from":"Ipês","to":"Ipes"},{"kind":"abbreviation","from":"Rodovia","to":"Rod."},{"kind":"abbreviation","from":"quilômetro","to":"km"},{"kind":"accent","from":"Pará","to":"Para"}]}
