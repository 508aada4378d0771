plan,interval,accept_up_to
quick,40000,0
zero-error,25000,0
lenient,18000,18000
balanced,15000,15000
thorough,8000,24000
