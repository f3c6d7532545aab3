{"study":{"title":"Short sessions","items":[{"name":"p1","kind":"picture"},{"name":"p2","kind":"picture"},{"name":"p3","kind":"picture"},{"name":"p4","kind":"picture"},{"name":"p5","kind":"picture"},{"name":"p6","kind":"picture"},{"name":"p7","kind":"picture"},{"name":"p8","kind":"picture"},{"name":"p9","kind":"picture"},{"name":"p10","kind":"picture"},{"name":"p11","kind":"picture"},{"name":"p12","kind":"picture"},{"name":"p13","kind":"picture"},{"name":"p14","kind":"picture"},{"name":"p15","kind":"picture"},{"name":"p16","kind":"picture"},{"name":"p17","kind":"picture"},{"name":"p18","kind":"picture"},{"name":"p19","kind":"picture"},{"name":"p20","kind":"picture"},{"name":"p21","kind":"picture"},{"name":"p22","kind":"picture"},{"name":"p23","kind":"picture"},{"name":"p24","kind":"picture"},{"name":"p25","kind":"picture"},{"name":"p26","kind":"picture"},{"name":"p27","kind":"picture"},{"name":"p28","kind":"picture"},{"name":"p29","kind":"picture"},{"name":"p30","kind":"picture"}],"conditions":["c1","c2","c3","c4","c5","c6","c7","c8","c9","c10","c11","c12"],"length":5,"streak":2,"seed":1,"warm_ups":[]},"sheets":[]}
