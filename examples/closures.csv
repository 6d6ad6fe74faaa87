street,between,and,from,until,reason
High Street,Mill Lane,Foundry Lane,07:00,10:00,burst water main
Canal Road,Foundry Lane,East Street,11:00,12:00,crane lift
