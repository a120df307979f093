{"at":"2027-01-07T09:00:00Z","event":"connect","mac":"aa:bb:cc:10:20:30","name":"Ann's laptop"}
{"at":"2027-01-07T09:00:40Z","event":"sign_in","mac":"aa:bb:cc:10:20:30","user":"ann.lee","quota":500000000,"idle_limit":1800}
{"at":"2027-01-07T09:02:10Z","event":"connect","mac":"f0:99:bf:12:34:56","name":"Ann's phone"}
{"at":"2027-01-07T09:02:30Z","event":"sign_in","mac":"f0:99:bf:12:34:56","user":"ann.lee","quota":500000000,"idle_limit":1800}
{"at":"2027-01-07T09:03:00Z","event":"connect","mac":"00:1b:21:0a:5e:71","name":"Lobby PC"}
{"at":"2027-01-07T09:03:15Z","event":"sign_in","mac":"00:1b:21:0a:5e:71","user":"room214","quota":500000000,"idle_limit":1800,"time_limit":3600}
{"at":"2027-01-07T09:05:00Z","event":"traffic","mac":"aa:bb:cc:10:20:30","sent":12000000,"received":310000000}
{"at":"2027-01-07T09:06:00Z","event":"connect","mac":"3c:22:fb:77:88:99","name":"Tablet"}
{"at":"2027-01-07T09:06:20Z","event":"sign_in","mac":"3c:22:fb:77:88:99","user":"zo\u00eb","quota":500000000,"idle_limit":1800,"time_limit":1200}
{"at":"2027-01-07T09:07:00Z","event":"traffic","mac":"00:1b:21:0a:5e:71","sent":1500000,"received":22000000}
{"at":"2027-01-07T09:10:00Z","event":"traffic","mac":"3c:22:fb:77:88:99","sent":3000000,"received":140000000}
{"at":"2027-01-07T09:11:00Z","event":"connect","mac":"54:e1:ad:3f:aa:07","name":"ThinkPad"}
{"at":"2027-01-07T09:11:30Z","event":"sign_in","mac":"54:e1:ad:3f:aa:07","user":"m.okafor","quota":2000000000,"idle_limit":1800}
{"at":"2027-01-07T09:12:00Z","event":"sign_in","mac":"00:1b:21:0a:5e:71","user":"room305","quota":500000000,"idle_limit":1800,"time_limit":3600}
{"at":"2027-01-07T09:14:00Z","event":"traffic","mac":"00:1b:21:0a:5e:71","sent":400000,"received":9000000}
{"at":"2027-01-07T09:15:00Z","event":"traffic","mac":"3c:22:fb:77:88:99","sent":2000000,"received":95000000}
{"at":"2027-01-07T09:20:00Z","event":"connect","mac":"44:65:0d:c1:9e:02","name":"E-reader"}
{"at":"2027-01-07T09:20:05Z","event":"traffic","mac":"44:65:0d:c1:9e:02","sent":2000,"received":40000}
{"at":"2027-01-07T09:25:00Z","event":"traffic","mac":"54:e1:ad:3f:aa:07","sent":40000000,"received":620000000}
{"at":"2027-01-07T09:35:00Z","event":"traffic","mac":"aa:bb:cc:10:20:30","sent":0,"received":178000000}
{"at":"2027-01-07T09:36:00Z","event":"connect","mac":"da:a1:19:6b:40:8f","name":"Pixel"}
{"at":"2027-01-07T09:36:25Z","event":"sign_in","mac":"da:a1:19:6b:40:8f","user":"m.okafor","quota":2000000000,"idle_limit":1800}
{"at":"2027-01-07T09:38:00Z","event":"traffic","mac":"54:e1:ad:3f:aa:07","sent":18000000,"received":240000000}
{"at":"2027-01-07T09:39:00Z","event":"traffic","mac":"da:a1:19:6b:40:8f","sent":1000000,"received":14000000}
{"at":"2027-01-07T09:40:00Z","event":"tick"}
