town,latitude,longitude,grade,source
Norcia,42.793,13.093,X,Council minutes: hardly a house left standing
Cascia,42.718,13.013,IX-X,A friar's letter: the convent and most houses fell
Cittareale,42.617,13.159,X-XI,Parish book: razed to the ground
Accumoli,42.695,13.248,IX-X,Governor's report: the walls and the towers down
Amatrice,42.629,13.290,IX,Tax petition: half the houses unfit to live in
Preci,42.880,13.039,VIII-IX,Abbey chronicle: vaults fallen
Monteleone,42.651,12.952,IX,Notary's margin: many dead under the ruins
Leonessa,42.566,12.962,VIII-IX,Town chronicle: the palace and two churches ruined
Arquata,42.772,13.296,VIII,Castellan's letter: the keep split open
Visso,42.930,13.088,VII-VIII,Guild accounts: roofs and chimneys rebuilt
Cerreto,42.820,12.917,VIII,Bishop's visitation: the bell tower fallen
Montereale,42.524,13.245,VIII-IX,A merchant's diary: a great part destroyed
Posta,42.525,13.097,VI,Innkeeper's deposition: plaster fell and no more
Antrodoco,42.416,13.079,VII-VIII,Tax petition: many houses propped up
Spoleto,42.735,12.738,VII-VIII,Council minutes: cracks in nearly every house
Sellano,42.888,12.927,?,The archive burned
Scheggino,42.713,12.830,?,
Campotosto,42.559,13.368,?,Parish books begin later
Castelluccio,42.829,13.207,?,Empty in winter
Acquasanta,42.770,13.410,?,
Rieti,42.404,12.857,VII,Cathedral accounts: chimneys and a vault mended
Terni,42.563,12.643,VI-VII,A canon's diary: some walls cracked
Trevi,42.877,12.748,VIII,Town chronicle: the houses on the plain ruined
Foligno,42.956,12.703,VI-VII,Printed newsletter: chimneys thrown down
Camerino,43.135,13.068,VI,Legate's letter: slight damage
Amandola,42.980,13.357,VI-VII,Confraternity book: the oratory cracked
Ascoli,42.854,13.575,V-VI,Town chronicle: great fear and little harm
Teramo,42.659,13.704,V-VI,A lawyer's diary: all fled outdoors
L'Aquila,42.350,13.400,VII,Magistrates' letter: two church fronts damaged
Narni,42.519,12.515,V-VI,Convent chronicle: the bells rang by themselves
Todi,42.781,12.407,V,A canon's diary: felt by all
Assisi,43.071,12.617,V,Friary chronicle: lamps swung
Tolentino,43.209,13.284,V,Printed newsletter: strongly felt
Fermo,43.160,13.718,IV-V,Archbishop's letter: felt by many
Perugia,43.112,12.389,IV-V,Town chronicle: felt without harm
Poggio Mirteto,42.267,12.688,?,
Borgorose,42.192,13.234,?,
Penne,42.458,13.928,I,A priest's diary: we felt nothing here
