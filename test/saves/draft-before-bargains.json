{"seed":14,"day":7,"today":{"errand":"moth","mood":"prickly","cover":"nothing"},"talks":{"latest":{"pose":{"ears":"flat","tail":"up"}},"seen":["flat","up"],"draft":"you_first"},"memory":{"records":[["blink",{"kept":3,"bluffs":[0,0,0]}]]},"relations":{"goodwill":8,"respect":8},"treaties":[],"score":{"you":2,"her":3}}
