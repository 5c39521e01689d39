{"seed":1,"day":13,"today":{"errand":"patrol","mood":"drowsy","cover":"nothing"},"talks":{"latest":{"pose":{"tail":"up"}},"seen":["up"]},"memory":{"records":[["blink",{"kept":4,"bluffs":[0,1,0]}],["up",{"kept":0,"bluffs":[0,1,0]}]]},"relations":{"goodwill":10,"respect":0},"treaties":[["hallway",{"terms":"she_first","entitled":"her"}]],"score":{"you":1,"her":6}}
