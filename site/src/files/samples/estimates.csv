Outcome,Cohort,Model,Term,Value
Log earnings,Born 1950–59,OLS,Schooling,0.112*
Log earnings,Born 1950–59,OLS,Moved region,-0.032
Log earnings,Born 1950–59,OLS,Constant,12.488**
Log earnings,Born 1950–59,Fixed effects,Schooling,0.049*
Log earnings,Born 1950–59,Fixed effects,Moved region,-0.030**
Log earnings,Born 1950–59,Fixed effects,Constant,12.522
Log earnings,Born 1950–59,Instrumented,Schooling,0.081**
Log earnings,Born 1950–59,Instrumented,Moved region,-0.026*
Log earnings,Born 1950–59,Instrumented,Constant,10.126
Log earnings,Born 1960–69,OLS,Schooling,0.075*
Log earnings,Born 1960–69,OLS,Moved region,-0.035*
Log earnings,Born 1960–69,OLS,Constant,10.428
Log earnings,Born 1960–69,Fixed effects,Schooling,0.046**
Log earnings,Born 1960–69,Fixed effects,Moved region,-0.027**
Log earnings,Born 1960–69,Fixed effects,Constant,12.450**
Log earnings,Born 1960–69,Instrumented,Schooling,0.065**
Log earnings,Born 1960–69,Instrumented,Moved region,-0.045
Log earnings,Born 1960–69,Instrumented,Constant,6.584**
Log earnings,Born 1970–79,OLS,Schooling,0.088
Log earnings,Born 1970–79,OLS,Moved region,-0.013
Log earnings,Born 1970–79,OLS,Constant,12.659**
Log earnings,Born 1970–79,Fixed effects,Schooling,0.103
Log earnings,Born 1970–79,Fixed effects,Moved region,-0.029**
Log earnings,Born 1970–79,Fixed effects,Constant,13.562*
Log earnings,Born 1970–79,Instrumented,Schooling,0.035**
Log earnings,Born 1970–79,Instrumented,Moved region,-0.033**
Log earnings,Born 1970–79,Instrumented,Constant,5.543**
Years in work,Born 1950–59,OLS,Schooling,0.062*
Years in work,Born 1950–59,OLS,Moved region,-0.021**
Years in work,Born 1950–59,OLS,Constant,9.511
Years in work,Born 1950–59,Fixed effects,Schooling,0.105**
Years in work,Born 1950–59,Fixed effects,Moved region,-0.024**
Years in work,Born 1950–59,Fixed effects,Constant,9.285**
Years in work,Born 1950–59,Instrumented,Schooling,0.109**
Years in work,Born 1950–59,Instrumented,Moved region,-0.044**
Years in work,Born 1950–59,Instrumented,Constant,13.983**
Years in work,Born 1960–69,OLS,Schooling,0.049**
Years in work,Born 1960–69,OLS,Moved region,-0.016
Years in work,Born 1960–69,OLS,Constant,13.889
Years in work,Born 1960–69,Fixed effects,Schooling,0.067**
Years in work,Born 1960–69,Fixed effects,Moved region,-0.030
Years in work,Born 1960–69,Fixed effects,Constant,9.222
Years in work,Born 1960–69,Instrumented,Schooling,0.033*
Years in work,Born 1960–69,Instrumented,Moved region,-0.039**
Years in work,Born 1960–69,Instrumented,Constant,11.765
Years in work,Born 1970–79,OLS,Schooling,0.101**
Years in work,Born 1970–79,OLS,Moved region,-0.032
Years in work,Born 1970–79,OLS,Constant,6.971**
Years in work,Born 1970–79,Fixed effects,Schooling,0.087*
Years in work,Born 1970–79,Fixed effects,Moved region,-0.015*
Years in work,Born 1970–79,Fixed effects,Constant,14.917**
Years in work,Born 1970–79,Instrumented,Schooling,0.100
Years in work,Born 1970–79,Instrumented,Moved region,-0.024*
Years in work,Born 1970–79,Instrumented,Constant,13.917**
