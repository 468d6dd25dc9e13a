story,mass_t,stiffness_kN/m,strength_kN,damping_kNs/m,height_m
1,300,240000,4200,2400,4.5
2,300,210000,3700,2100,3.5
3,300,150000,2100,1500,3.5
4,200,130000,1700,1300,3.5
