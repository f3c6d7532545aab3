{"study":{"title":"River animals","items":[{"name":"frog.wav","kind":"sound"},{"name":"caiman.jpg","kind":"picture"},{"name":"otter.jpg","kind":"picture"},{"name":"heron.wav","kind":"sound"}],"conditions":["quiet","rain"],"length":4,"streak":1,"seed":1},"sheets":[{"form":0,"outcome":"done","trials":[{"item":2,"condition":0},{"item":3,"condition":1},{"item":0,"condition":0},{"item":1,"condition":1}]},{"form":1,"outcome":"done","trials":[{"item":0,"condition":1},{"item":1,"condition":0},{"item":2,"condition":1},{"item":3,"condition":0}]},{"form":0,"outcome":"done","trials":[{"item":1,"condition":1},{"item":0,"condition":0},{"item":3,"condition":1},{"item":2,"condition":0}]},{"form":1,"outcome":"done","trials":[{"item":3,"condition":0},{"item":2,"condition":1},{"item":1,"condition":0},{"item":0,"condition":1}]},{"form":0,"outcome":"waiting","trials":[{"item":3,"condition":1},{"item":2,"condition":0},{"item":1,"condition":1},{"item":0,"condition":0}]},{"form":1,"outcome":"waiting","trials":[{"item":1,"condition":0},{"item":0,"condition":1},{"item":3,"condition":0},{"item":2,"condition":1}]}]}
