{"study":{"title":"Animals of the forest","items":[{"name":"howler-monkey.wav","kind":"sound"},{"name":"anaconda.jpg","kind":"picture"},{"name":"açaí.jpg","kind":"picture"},{"name":"capybara.jpg","kind":"picture"},{"name":"macaw.wav","kind":"sound"},{"name":"toucan.wav","kind":"sound"},{"name":"screaming-piha.wav","kind":"sound"},{"name":"tapir.jpg","kind":"picture"},{"name":"pirarucu.jpg","kind":"picture"},{"name":"jaguar.jpg","kind":"picture"},{"name":"tree-frog.wav","kind":"sound"},{"name":"cicada.wav","kind":"sound"}],"conditions":["quiet","rain","voices"],"length":4,"streak":2,"seed":1},"sheets":[{"form":0,"outcome":"done","trials":[{"item":3,"condition":0},{"item":2,"condition":2},{"item":0,"condition":0},{"item":1,"condition":1}]},{"form":1,"outcome":"spoiled","trials":[{"item":4,"condition":1},{"item":6,"condition":0},{"item":7,"condition":1},{"item":5,"condition":2}]},{"form":2,"outcome":"waiting","trials":[{"item":8,"condition":2},{"item":10,"condition":1},{"item":11,"condition":2},{"item":9,"condition":0}]},{"form":3,"outcome":"waiting","trials":[{"item":1,"condition":0},{"item":2,"condition":1},{"item":4,"condition":0},{"item":3,"condition":2}]}]}
