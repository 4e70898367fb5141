{"places":[{"made":{"name":"My Corner","layout":{"rig":"bicycle","allows_reversing":false,"entrance":620,"gate":140,"pieces":[{"kind":{"lump":"back"},"x":364,"y":542},{"kind":{"lump":"back"},"x":496,"y":191}]},"notches":[0,0,0,0,0,0,0,0,0,0,0,0,0,0,0,0,0,0,0,0,0,0,0,0,0,0,0,0,0,0,0,0,0,0,0,0,0,0,0,0,0,0,0,0,0,0,0,0,0,0,0,0,0,0,0,0,0,0,0,0,0,0,0,0,0,0,0,0,0,0,0,0,0,0,0,0,0,0,0,64985,64481,64025,63613,63242,62910,62613,62349,62113,61904,61719,61555,61409,61280,61167,61066,60977,60899,60830,60769,60715,60668,60626,60561,60536,60513,60492,60474,60458,60444,60431,59791,59206,58674,58195,57765,57380,57038,56734,56465,56227,56018,55833,55670,55414,55314,55225,55146,55075,55012,54956,54905,54861,54821,54786,54755,54727,54702,54680,54660,54643,54627,54020,53469,52971,52526,52128,51775,51461,51183,50938,50722,50532,50364,50217,50087,49973,49873,49785,49707,49640,49580,49528,49482,49441,49406,49375,49348,49324,49303,49284,49268,49254,49242,49231,49221,49212,49205,49199,49193,49188,49183,49180,49176,49173,49171,49168,49167,49165,49163,49162,49161,49159,49159,49158,49157,49156,49156,49155,49155,49155,49154,49154,49154,49154,49153,49153,49153,49153,49153,49153,49153,49152,49152,49152,49152,49152,49152,49152,49152,49152,49152,49152,49152,49152,49152,49152,49152,49152,49152,49152,49152,49152,49152,49152,49152,49152,49152,49152,49152,49152,49152,49152,49152,49152,49152,49152,49152,49152,49152,49152,49152,49152,49152,49152,49152,49152,49152,49152,49152,49152,49152,49152,49152,49152,49152,49152,49152,49152,49152,49152,49152,49152,49152,49152,49152,49152,49152,49152,49152,49152,49152,49152,49152,49152,49152,49152,49152,49152,49152,49152,49152,49152,49152,49152,49152,49152,49780,50797,51204,51571,51899,52193,52456,52689,52898,53083,53247,53392,53522,53636,53738,53827,53907,53977,54039,54094,54143,54186,54223,54257,54286,54313,54335,54356,54374,54389,54403,55085,56202,56652,57059,57425,57753,58047,58309,58542,58749,58933,59097,59242,59370,59483,59584,59672,59751,59820,59881,59935,59983,60024,60061,60094,60122,60167,60185,60200,60214,60779,61295,61764,62188,62569,62911,63216,63488,63730,63944,64135,64303,64452,64687,64780,64862,64938,65005,65065,65118,65165,65207,65244,65277,65306,65332,65355,65376,65394,65410,65424,65436,65448,65458,65466,65474,65481,65487,65493,65498,65502,65506,65509,65512,65515,65517,65520,65521,65523,65525,65526,65527,65528,65529,65530,65530,65531,65531,65532,65533,65533,65533,65534,65534,65534,65534,65534,65535,65535,65535,65535,65535,65535,65535,65535,0,0,0,0,0,0,0,0,0,0,0,0,0,0,0,0,0,0,0,0,0,0,0,0,0,0,0,0,0,0,0,0,0,0,0,0,0,0,0,0,0,0,0,0,0,0,0,0,0,0,0,0,0,0,0,0,0,0,0,0,0,0,0,0]},"tile":{"front":[{"x":156,"y":620},{"x":162,"y":620},{"x":168,"y":620},{"x":174,"y":620},{"x":180,"y":620},{"x":186,"y":620},{"x":192,"y":620},{"x":198,"y":620},{"x":204,"y":620},{"x":210,"y":620},{"x":216,"y":620},{"x":222,"y":620},{"x":228,"y":620},{"x":234,"y":620},{"x":240,"y":620},{"x":246,"y":620},{"x":252,"y":620},{"x":258,"y":620},{"x":264,"y":620},{"x":270,"y":620},{"x":276,"y":620},{"x":282,"y":620},{"x":288,"y":620},{"x":294,"y":620},{"x":300,"y":620},{"x":306,"y":620},{"x":312,"y":620},{"x":318,"y":619.8},{"x":323.9,"y":618.7},{"x":329.6,"y":617},{"x":335.3,"y":614.9},{"x":340.8,"y":612.6},{"x":346.3,"y":610.1},{"x":351.7,"y":607.5},{"x":357,"y":604.8},{"x":362.3,"y":602},{"x":367.7,"y":599.2},{"x":372.9,"y":596.3},{"x":377.6,"y":592.7},{"x":381.9,"y":588.4},{"x":385.8,"y":583.9},{"x":389.4,"y":579.1},{"x":392.7,"y":574.1},{"x":396,"y":569},{"x":399.1,"y":563.9},{"x":402.2,"y":558.8},{"x":405.2,"y":553.6},{"x":408.2,"y":548.4},{"x":410.7,"y":542.9},{"x":412.4,"y":537.2},{"x":413.5,"y":531.3},{"x":414.3,"y":525.3},{"x":414.9,"y":519.4},{"x":415.2,"y":513.4},{"x":415.5,"y":507.4},{"x":415.7,"y":501.4},{"x":415.8,"y":495.4},{"x":415.8,"y":489.4},{"x":415.9,"y":483.4},{"x":415.9,"y":477.4},{"x":415.9,"y":471.4},{"x":416,"y":465.4},{"x":416,"y":459.4},{"x":416,"y":453.4},{"x":416,"y":447.4},{"x":416,"y":441.4},{"x":416,"y":435.4},{"x":416,"y":429.4},{"x":416,"y":423.4},{"x":416,"y":417.4},{"x":416,"y":411.4},{"x":416,"y":405.4},{"x":416,"y":399.4},{"x":416,"y":393.4},{"x":416,"y":387.4},{"x":416,"y":381.4},{"x":416,"y":375.4},{"x":416,"y":369.4},{"x":416,"y":363.4},{"x":416,"y":357.4},{"x":416,"y":351.4},{"x":416,"y":345.4},{"x":416,"y":339.4},{"x":416,"y":333.4},{"x":416,"y":327.4},{"x":416,"y":321.4},{"x":416,"y":315.4},{"x":416,"y":309.4},{"x":416,"y":303.4},{"x":416,"y":297.4},{"x":416,"y":291.4},{"x":416,"y":285.4},{"x":416,"y":279.4},{"x":416,"y":273.4},{"x":416,"y":267.4},{"x":416,"y":261.4},{"x":416,"y":255.4},{"x":416,"y":249.4},{"x":416,"y":243.4},{"x":416.1,"y":237.4},{"x":417.3,"y":231.5},{"x":419,"y":225.8},{"x":421.1,"y":220.1},{"x":423.5,"y":214.6},{"x":426,"y":209.2},{"x":428.7,"y":203.8},{"x":431.5,"y":198.5},{"x":434.3,"y":193.2},{"x":437.1,"y":187.9},{"x":440,"y":182.7},{"x":443.7,"y":177.9},{"x":447.9,"y":173.7},{"x":452.5,"y":169.9},{"x":457.4,"y":166.3},{"x":462.4,"y":163},{"x":467.4,"y":159.8},{"x":472.6,"y":156.7},{"x":477.8,"y":153.6},{"x":483,"y":150.7},{"x":488.2,"y":147.7},{"x":493.7,"y":145.3},{"x":499.4,"y":143.7},{"x":505.3,"y":142.5},{"x":511.3,"y":141.7},{"x":517.3,"y":141.2},{"x":523.2,"y":140.8},{"x":529.2,"y":140.6},{"x":535.2,"y":140.4},{"x":541.2,"y":140.3},{"x":547.2,"y":140.2},{"x":553.2,"y":140.1},{"x":559.2,"y":140.1},{"x":565.2,"y":140.1},{"x":571.2,"y":140},{"x":577.2,"y":140},{"x":583.2,"y":140},{"x":589.2,"y":140},{"x":595.2,"y":140},{"x":601.2,"y":140},{"x":607.2,"y":140},{"x":613.2,"y":140},{"x":619.2,"y":140},{"x":625.2,"y":140},{"x":631.2,"y":140},{"x":637.2,"y":140},{"x":643.2,"y":140},{"x":649.2,"y":140},{"x":655.2,"y":140},{"x":661.2,"y":140},{"x":667.2,"y":140},{"x":673.2,"y":140},{"x":679.2,"y":140},{"x":685.2,"y":140},{"x":691.2,"y":140},{"x":697.2,"y":140},{"x":703.2,"y":140},{"x":709.2,"y":140},{"x":715.2,"y":140},{"x":721.2,"y":140},{"x":727.2,"y":140},{"x":733.2,"y":140},{"x":739.2,"y":140},{"x":745.2,"y":140},{"x":751.2,"y":140},{"x":757.2,"y":140},{"x":763.2,"y":140}],"back":[{"x":46,"y":620},{"x":52,"y":620},{"x":58,"y":620},{"x":64,"y":620},{"x":70,"y":620},{"x":76,"y":620},{"x":82,"y":620},{"x":88,"y":620},{"x":94,"y":620},{"x":100,"y":620},{"x":106,"y":620},{"x":112,"y":620},{"x":118,"y":620},{"x":124,"y":620},{"x":130,"y":620},{"x":136,"y":620},{"x":142,"y":620},{"x":148,"y":620},{"x":154,"y":620},{"x":160,"y":620},{"x":166,"y":620},{"x":172,"y":620},{"x":178,"y":620},{"x":184,"y":620},{"x":190,"y":620},{"x":196,"y":620},{"x":202,"y":620},{"x":208,"y":620},{"x":213.9,"y":619.9},{"x":219.7,"y":619.8},{"x":225.4,"y":619.6},{"x":231,"y":619.3},{"x":236.6,"y":618.9},{"x":242.2,"y":618.4},{"x":247.8,"y":617.8},{"x":253.4,"y":617},{"x":259,"y":616.2},{"x":264.5,"y":615.2},{"x":269.8,"y":614.2},{"x":274.7,"y":613.2},{"x":279.4,"y":612},{"x":284,"y":610.6},{"x":288.5,"y":609.2},{"x":292.9,"y":607.6},{"x":297.4,"y":605.8},{"x":301.8,"y":603.9},{"x":306.3,"y":601.7},{"x":310.8,"y":599.4},{"x":315,"y":597.2},{"x":318.7,"y":594.9},{"x":322.2,"y":592.6},{"x":325.5,"y":590.3},{"x":328.7,"y":587.8},{"x":331.9,"y":585.1},{"x":335,"y":582.3},{"x":338,"y":579.3},{"x":341.1,"y":576.1},{"x":344.1,"y":572.7},{"x":347,"y":569.2},{"x":349.9,"y":565.4},{"x":352.8,"y":561.4},{"x":355.5,"y":557.3},{"x":358.2,"y":553},{"x":360.8,"y":548.6},{"x":363.4,"y":544},{"x":365.8,"y":539.3},{"x":368.2,"y":534.5},{"x":370.5,"y":529.5},{"x":372.7,"y":524.5},{"x":374.8,"y":519.4},{"x":376.8,"y":514.2},{"x":378.8,"y":508.9},{"x":380.6,"y":503.5},{"x":382.4,"y":498.1},{"x":384.1,"y":492.7},{"x":385.7,"y":487.1},{"x":387.2,"y":481.6},{"x":388.7,"y":475.9},{"x":390.1,"y":470.3},{"x":391.4,"y":464.6},{"x":392.7,"y":458.9},{"x":393.9,"y":453.1},{"x":395,"y":447.4},{"x":396.1,"y":441.6},{"x":397.1,"y":435.8},{"x":398.1,"y":429.9},{"x":399.1,"y":424.1},{"x":399.9,"y":418.2},{"x":400.8,"y":412.3},{"x":401.6,"y":406.4},{"x":402.3,"y":400.5},{"x":403,"y":394.6},{"x":403.7,"y":388.7},{"x":404.4,"y":382.8},{"x":405,"y":376.8},{"x":405.5,"y":370.9},{"x":406.1,"y":364.9},{"x":406.6,"y":359},{"x":407.1,"y":353},{"x":407.6,"y":347.1},{"x":408.1,"y":341.1},{"x":408.6,"y":335.3},{"x":409.2,"y":329.5},{"x":409.9,"y":323.8},{"x":410.6,"y":318.1},{"x":411.5,"y":312.5},{"x":412.5,"y":306.8},{"x":413.5,"y":301.2},{"x":414.6,"y":295.6},{"x":415.9,"y":290},{"x":417.2,"y":284.7},{"x":418.5,"y":279.7},{"x":419.9,"y":274.9},{"x":421.5,"y":270.3},{"x":423.1,"y":265.7},{"x":425,"y":261.2},{"x":427,"y":256.8},{"x":429.1,"y":252.3},{"x":431.4,"y":247.8},{"x":433.9,"y":243.4},{"x":436.4,"y":239.2},{"x":438.8,"y":235.4},{"x":441.3,"y":231.9},{"x":443.8,"y":228.5},{"x":446.4,"y":225.3},{"x":449.2,"y":222.2},{"x":452.2,"y":219.1},{"x":455.4,"y":216},{"x":458.7,"y":213},{"x":462.2,"y":210},{"x":466,"y":207.1},{"x":469.9,"y":204.2},{"x":473.9,"y":201.4},{"x":478.2,"y":198.7},{"x":482.6,"y":196.1},{"x":487.1,"y":193.5},{"x":491.8,"y":191},{"x":496.5,"y":188.6},{"x":501.4,"y":186.3},{"x":506.4,"y":184},{"x":511.5,"y":181.9},{"x":516.7,"y":179.9},{"x":522,"y":177.9},{"x":527.3,"y":176},{"x":532.7,"y":174.2},{"x":538.1,"y":172.5},{"x":543.6,"y":170.8},{"x":549.2,"y":169.3},{"x":554.8,"y":167.8},{"x":560.4,"y":166.4},{"x":566.1,"y":165},{"x":571.8,"y":163.7},{"x":577.6,"y":162.5},{"x":583.3,"y":161.4},{"x":589.1,"y":160.3},{"x":594.9,"y":159.2},{"x":600.8,"y":158.2},{"x":606.6,"y":157.3},{"x":612.5,"y":156.4},{"x":618.3,"y":155.5},{"x":624.2,"y":154.7},{"x":630.1,"y":153.9},{"x":636,"y":153.2},{"x":641.9,"y":152.5},{"x":647.9,"y":151.9},{"x":653.8,"y":151.2}],"trailer":[],"centimeters":990,"marks":{"is_clean":true,"is_short":true}}}]}