number,carrier
+49301000001,red
+49301000002,red
+49301000003,red
+49301000004,red
+49301000005,green
