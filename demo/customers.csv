id,name,address
1,Ann,"""The Oaks"", 4 High St
York"
2,Bo,"9 Mill Lane
3,Cy,"1 Quay Rd, Hull"
4,Di
