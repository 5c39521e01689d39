{"seed":1,"day":1,"today":{"errand":"patrol","mood":"brisk","cover":"nothing"},"talks":{"stet_version":2,"latest":{"pose":{}},"seen":[]},"memory":{"records":[]},"relations":{"goodwill":3,"respect":2},"treaties":[],"score":{"you":0,"her":0}}
