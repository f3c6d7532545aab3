{"study":{"title":"River animals","items":[{"name":"heron.wav","kind":"sound"},{"name":"otter.jpg","kind":"picture"},{"name":"caiman.jpg","kind":"picture"},{"name":"frog.wav","kind":"sound"}],"conditions":["quiet","rain"],"length":4,"streak":3,"seed":1,"warm_ups":[]},"sheets":[{"form":0,"outcome":"done","trials":[{"item":2,"condition":0},{"item":1,"condition":1},{"item":3,"condition":1},{"item":0,"condition":0}],"lost":[1,3],"stands_for":[]},{"form":1,"outcome":"done","trials":[{"item":0,"condition":1},{"item":1,"condition":0},{"item":3,"condition":0},{"item":2,"condition":1}],"lost":[1,2],"stands_for":[]},{"outcome":"done","trials":[{"item":2,"condition":0},{"item":3,"condition":1},{"item":0,"condition":1},{"item":1,"condition":0}],"lost":[2],"stands_for":[{"sheet":1,"trial":1},{"sheet":1,"trial":3},{"sheet":2,"trial":1},{"sheet":2,"trial":2}]}]}
