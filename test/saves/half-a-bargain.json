{"seed":14,"day":7,"today":{"errand":"patrol","mood":"brisk","cover":"nothing"},"talks":{"latest":{"pose":{}},"seen":[]},"memory":{"records":[["blink",{"kept":3,"bluffs":[0,0,0]}]]},"relations":{"goodwill":8,"respect":8},"treaties":[["bowl",{"terms":"you_first","entitled":"you"}]],"score":{"you":2,"her":3},"bargain":{"yours":"bowl","hers":"hallway"}}
