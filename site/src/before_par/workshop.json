{"name":"Half Done","layout":{"rig":"tandem","allows_reversing":false,"entrance":400,"gate":400,"pieces":[]},"notches":[0,0,0,0,0]}