{"study":{"title":"River animals","items":[{"name":"heron.wav[warm-up sounds]","kind":"sound"},{"name":"otter.jpg","kind":"picture"},{"name":"caiman.jpg","kind":"picture"},{"name":"warm-ups:","kind":"sound"}],"conditions":["quiet","rain"],"length":4,"streak":3,"seed":1,"warm_ups":[]},"sheets":[{"form":0,"outcome":"done","trials":[{"item":2,"condition":0},{"item":1,"condition":1},{"item":3,"condition":1},{"item":0,"condition":0}],"lost":[1,2,3],"stands_for":[]},{"form":1,"outcome":"done","trials":[{"item":0,"condition":1},{"item":1,"condition":0},{"item":3,"condition":0},{"item":2,"condition":1}],"lost":[],"stands_for":[]}]}
