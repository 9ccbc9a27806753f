{"message":"Vacina em {neighborhood}: {Data}, das {Horário}, {Obs}. Leve documento com foto.","places":[{"id":16,"name":"Centro","clinic":"UBS Central","address":"","audience":1000,"values":[[0,"sábado, 16/01"]]},{"id":17,"name":"Lapa","clinic":"UBS Lapa","address":"","audience":2000,"values":[[0,"domingo, 17/01"],[1,"9h às 13h"]]}],"policy":{"abbreviations":[{"long":"Unidade Básica de Saúde","short":"UBS"},{"long":"Clínica da Família","short":"CF"},{"long":"Avenida","short":"Av."},{"long":"Rua","short":"R."},{"long":"Praça","short":"Pça."},{"long":"Travessa","short":"Tv."},{"long":"Rodovia","short":"Rod."},{"long":"quilômetro","short":"km"},{"long":"sem número","short":"s/nº"},{"long":"Nossa Senhora","short":"N. Sra."},{"long":"Doutor","short":"Dr."},{"long":"Professora","short":"Profª"},{"long":"Presidente","short":"Pres."}],"accents":["tilde","acute","circumflex","cedilla","grave","ordinal","punctuation"],"protected":["SUS","São João","Maracanã"]},"price":0.0800,"accepted":[],"fields":{"all":[{"source":"neighborhood","name":"neighborhood","usual":"","is_protected":false},{"source":"clinic","name":"clinic","usual":"","is_protected":false},{"source":"address","name":"address","usual":"","is_protected":false},{"source":{"own":0},"name":"Data","usual":"","is_protected":true},{"source":{"own":1},"name":"Horário","usual":"8h às 17h","is_protected":false},{"source":{"own":2},"name":"Obs","usual":"","is_protected":false}],"next_id":3}}
