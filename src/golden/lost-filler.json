{"study":{"title":"River animals","items":[{"name":"heron.wav","kind":"sound"},{"name":"otter.jpg","kind":"picture"},{"name":"caiman.jpg","kind":"picture"},{"name":"frog, near.wav","kind":"sound"}],"conditions":["quiet","rain"],"length":4,"streak":1,"seed":1,"warm_ups":[{"name":"dog.wav","kind":"sound"}]},"sheets":[{"form":0,"outcome":"done","trials":[{"item":2,"condition":0},{"item":1,"condition":1},{"item":0,"condition":0},{"item":3,"condition":1}],"lost":[2],"stands_for":[]},{"form":1,"outcome":"done","trials":[{"item":0,"condition":1},{"item":3,"condition":0},{"item":2,"condition":1},{"item":1,"condition":0}],"lost":[],"stands_for":[]},{"outcome":"done","trials":[{"item":3,"condition":0},{"item":1,"condition":1},{"item":2,"condition":0},{"item":0,"condition":1}],"lost":[4],"stands_for":[null,{"sheet":1,"trial":2},null,null]},{"form":0,"outcome":"waiting","trials":[{"item":3,"condition":1},{"item":0,"condition":0},{"item":1,"condition":1},{"item":2,"condition":0}],"lost":[],"stands_for":[]}]}
