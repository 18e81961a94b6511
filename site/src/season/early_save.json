{"seed":4,"now":480,"decisions":[
  {"hour":120,"errand":"count","fitting":"solder"},
  {"hour":120,"errand":"count","fitting":"isolator"},
  {"hour":120,"errand":"count","fitting":"bottle_trap"},
  {"hour":120,"errand":"transfer","fitting":"isolator"},
  {"hour":120,"errand":"transfer","fitting":"solder"},
  {"hour":168,"errand":"count","fitting":"lockshield"},
  {"hour":264,"errand":"count","fitting":"flux"},
  {"hour":264,"errand":"count","fitting":"bath_flexi"},
  {"hour":264,"errand":"transfer","fitting":"flux"},
  {"hour":288,"errand":"count","fitting":"fill_valve"},
  {"hour":288,"errand":"transfer","fitting":"fill_valve"},
  {"hour":300,"errand":"count","fitting":"basin_flexi"},
  {"hour":300,"errand":"transfer","fitting":"basin_flexi"},
  {"hour":312,"errand":"count","fitting":"bottle_trap"},
  {"hour":348,"errand":"count","fitting":"lockshield"},
  {"hour":348,"errand":"transfer","fitting":"lockshield"},
  {"hour":384,"errand":"count","fitting":"bath_flexi"},
  {"hour":396,"errand":"count","fitting":"ptfe_tape"},
  {"hour":432,"errand":"count","fitting":"fill_valve"},
  {"hour":432,"errand":"transfer","fitting":"fill_valve"},
  {"hour":468,"errand":"count","fitting":"coupler_15"}
]}
