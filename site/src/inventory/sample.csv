drawer,kind,value,tolerance,count,package,voltage
A1,resistor,1R,5%,4,axial 1 W,
A2,resistor,10R,5%,6,axial 1/2 W,
A3,resistor,22R,5%,9,axial 1/4 W,
A4,resistor,47R,5%,3,axial 1/2 W,
A5,resistor,100R,1%,18,axial 1/4 W,
A6,resistor,220R,5%,25,axial 1/4 W,
B1,resistor,330R,1%,11,axial 1/4 W,
B2,resistor,470R,5%,14,axial 1/4 W,
B3,resistor,680R,2%,2,axial 1/4 W,
B4,resistor,1k,1%,32,axial 1/4 W,
B5,resistor,1k5,1%,7,axial 1/4 W,
B6,resistor,2k2,1%,12,axial 1/4 W,
C1,resistor,2k7,2%,1,axial 1/4 W,
C2,resistor,3k3,1%,8,axial 1/4 W,
C3,resistor,4k7,5%,0,axial 1/4 W,
C4,resistor,5k6,1%,5,axial 1/4 W,
C5,resistor,6k8,1%,2,axial 1/4 W,
C6,resistor,10k,1%,40,axial 1/4 W,
D1,resistor,15k,1%,6,axial 1/4 W,
D2,resistor,22k,5%,15,axial 1/4 W,
D3,resistor,33k,1%,4,axial 1/4 W,
D4,resistor,47k,5%,10,axial 1/4 W,
D5,resistor,100k,1%,21,axial 1/4 W,
D6,resistor,1M,5%,8,axial 1/4 W,
E1,resistor,150R,1%,20,0603,
E2,resistor,1k2,1%,3,0805,
E3,resistor,3k9,1%,16,0805,
E4,resistor,8k2,1%,9,0603,
E5,resistor,27k,1%,30,0805,
E6,resistor,220k,5%,12,1206,
F1,capacitor,10p,5%,8,ceramic disc,50V
F2,capacitor,22p,5%,12,ceramic disc,50V
F3,capacitor,47p,5%,5,0603,50V
F4,capacitor,100p,5%,14,ceramic disc,50V
F5,capacitor,470p,10%,6,ceramic disc,50V
F6,capacitor,1n,5%,9,film box,100V
G1,capacitor,4n7,5%,4,film box,100V
G2,capacitor,10n,10%,22,ceramic disc,50V
G3,capacitor,22n,5%,5,film box,63V
G4,capacitor,47n,5%,3,film box,63V
G5,capacitor,100n,10%,35,0805,25V
G6,capacitor,220n,5%,2,film box,63V
H1,capacitor,1u,10%,18,0805,16V
H2,capacitor,10u,20%,7,small can,16V
H3,capacitor,22u,20%,6,1206,10V
H4,capacitor,47u,20%,3,small can,10V
H5,capacitor,100u,20%,2,medium can,16V
H6,capacitor,470u,20%,1,large can,25V
