{"seed":1,"day":9,"today":{"errand":"patrol","mood":"brisk","cover":"nothing"},"talks":{"latest":{"pose":{}},"seen":[]},"memory":{"records":[["blink",{"kept":1,"bluffs":[0,1,0]}]]},"relations":{"goodwill":3,"respect":2},"treaties":[],"score":{"you":0,"her":0}}
