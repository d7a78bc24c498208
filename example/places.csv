group,target,place,lessons
,r,initial,3
final stops,p,final,6
final stops,t,final,
final stops,k,final,
,t d,across,2
