a088fc23 {"startup":3,"number":1,"elapsed":0,"event":{"start":"boot 3"}}
e3b37ff3 {"startup":3,"number":2,"elapsed":60000,"event":{"duty":"rest"}}
742ae43e {"startup":3,"number":3,"elapsed":7200000,"event":{"clock":{"earliest":1803956399000,"latest":1803956401000}}}
