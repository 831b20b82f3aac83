{
  "title": "Palm Sunday (an example)",
  "processions": [
    {
      "name": "La Cena",
      "participants": 700,
      "row_spacing_cm": 150,
      "metres_per_minute": 40,
      "stops": [
        {"landmark": "Los Terceros", "head": "16:30", "metres": 0, "abreast": 2},
        {"landmark": "San Pedro", "head": "16:50", "metres": 400, "abreast": 2},
        {"landmark": "Encarnación", "head": "17:05", "metres": 300, "abreast": 3},
        {"landmark": "Orfila", "head": "17:25", "metres": 350, "abreast": 2},
        {"landmark": "Campana", "head": "17:45", "metres": 350, "abreast": 3, "fixed": true},
        {"landmark": "Catedral", "head": "18:30", "metres": 900, "abreast": 3, "fixed": true},
        {"landmark": "Cuesta del Bacalao", "head": "18:50", "metres": 350, "abreast": 2},
        {"landmark": "Alfalfa", "head": "19:20", "metres": 550, "abreast": 2},
        {"landmark": "San Pedro", "head": "19:40", "metres": 400, "abreast": 2},
        {"landmark": "Los Terceros", "head": "20:00", "metres": 400, "abreast": 2}
      ]
    },
    {
      "name": "La Hiniesta",
      "participants": 1500,
      "row_spacing_cm": 150,
      "metres_per_minute": 35,
      "stops": [
        {"landmark": "San Julián", "head": "16:05", "metres": 0, "abreast": 2},
        {"landmark": "Relator", "head": "16:40", "metres": 700, "abreast": 2},
        {"landmark": "Alameda", "head": "17:10", "metres": 600, "abreast": 4},
        {"landmark": "Trajano", "head": "17:45", "metres": 600, "abreast": 3},
        {"landmark": "Campana", "head": "18:15", "metres": 400, "abreast": 3, "fixed": true},
        {"landmark": "Catedral", "head": "19:00", "metres": 900, "abreast": 3, "fixed": true},
        {"landmark": "Cuesta del Bacalao", "head": "19:25", "metres": 350, "abreast": 2},
        {"landmark": "Salvador", "head": "19:50", "metres": 450, "abreast": 2},
        {"landmark": "Encarnación", "head": "20:15", "metres": 450, "abreast": 3},
        {"landmark": "San Marcos", "head": "20:55", "metres": 800, "abreast": 2},
        {"landmark": "San Julián", "head": "21:20", "metres": 500, "abreast": 2}
      ]
    },
    {
      "name": "San Roque",
      "participants": 800,
      "row_spacing_cm": 150,
      "metres_per_minute": 40,
      "stops": [
        {"landmark": "San Roque", "head": "17:40", "metres": 0, "abreast": 2},
        {"landmark": "Puerta Osario", "head": "18:00", "metres": 400, "abreast": 4},
        {"landmark": "San Pedro", "head": "18:25", "metres": 500, "abreast": 3},
        {"landmark": "Encarnación", "head": "18:40", "metres": 300, "abreast": 3},
        {"landmark": "Orfila", "head": "19:00", "metres": 350, "abreast": 2},
        {"landmark": "Campana", "head": "19:20", "metres": 350, "abreast": 3, "fixed": true},
        {"landmark": "Catedral", "head": "20:05", "metres": 900, "abreast": 3, "fixed": true},
        {"landmark": "Cuesta del Bacalao", "head": "20:45", "metres": 350, "abreast": 2},
        {"landmark": "Alfalfa", "head": "21:15", "metres": 550, "abreast": 2},
        {"landmark": "Caballerizas", "head": "21:40", "metres": 350, "abreast": 1},
        {"landmark": "San Roque", "head": "22:10", "metres": 550, "abreast": 3}
      ]
    },
    {
      "name": "La Estrella",
      "participants": 2400,
      "row_spacing_cm": 150,
      "metres_per_minute": 40,
      "stops": [
        {"landmark": "San Jacinto", "head": "18:30", "metres": 0, "abreast": 3},
        {"landmark": "Puente de Triana", "head": "18:55", "metres": 550, "abreast": 4},
        {"landmark": "Magdalena", "head": "19:40", "metres": 900, "abreast": 4},
        {"landmark": "Campana", "head": "20:15", "metres": 600, "abreast": 3, "fixed": true},
        {"landmark": "Catedral", "head": "21:00", "metres": 900, "abreast": 3, "fixed": true},
        {"landmark": "Postigo", "head": "21:40", "metres": 450, "abreast": 2},
        {"landmark": "Puente de Triana", "head": "22:50", "metres": 1000, "abreast": 3},
        {"landmark": "San Jacinto", "head": "23:35", "metres": 550, "abreast": 3}
      ]
    },
    {
      "name": "La Amargura",
      "participants": 1200,
      "row_spacing_cm": 150,
      "metres_per_minute": 35,
      "stops": [
        {"landmark": "San Juan de la Palma", "head": "20:25", "metres": 0, "abreast": 2},
        {"landmark": "Encarnación", "head": "21:05", "metres": 450, "abreast": 3},
        {"landmark": "Orfila", "head": "21:30", "metres": 350, "abreast": 2},
        {"landmark": "Campana", "head": "22:00", "metres": 350, "abreast": 3, "fixed": true},
        {"landmark": "Catedral", "head": "22:45", "metres": 900, "abreast": 3, "fixed": true},
        {"landmark": "Cuesta del Bacalao", "head": "23:10", "metres": 350, "abreast": 2},
        {"landmark": "Salvador", "head": "23:45", "metres": 450, "abreast": 2},
        {"landmark": "Encarnación", "head": "00:30+1", "metres": 450, "abreast": 3},
        {"landmark": "Santa Ángela", "head": "00:55+1", "metres": 300, "abreast": 2},
        {"landmark": "San Juan de la Palma", "head": "01:20+1", "metres": 300, "abreast": 2}
      ]
    },
    {
      "name": "El Amor",
      "participants": 1000,
      "row_spacing_cm": 150,
      "metres_per_minute": 35,
      "stops": [
        {"landmark": "Salvador", "head": "21:20", "metres": 0, "abreast": 2},
        {"landmark": "Cuna", "head": "21:40", "metres": 300, "abreast": 2},
        {"landmark": "Orfila", "head": "22:00", "metres": 200, "abreast": 2},
        {"landmark": "Campana", "head": "23:05", "metres": 350, "abreast": 3, "fixed": true},
        {"landmark": "Catedral", "head": "23:50", "metres": 900, "abreast": 3, "fixed": true},
        {"landmark": "Cuesta del Bacalao", "head": "00:20+1", "metres": 350, "abreast": 2},
        {"landmark": "Francos", "head": "00:40+1", "metres": 250, "abreast": 2},
        {"landmark": "Salvador", "head": "01:00+1", "metres": 200, "abreast": 2}
      ]
    }
  ]
}
