;;Men;;;;;;Women;;;;;
Region;Year;Agriculture and forestry;Mining and quarrying;Manufacturing;Trade and transport;Domestic service;Professions;Agriculture and forestry;Mining and quarrying;Manufacturing;Trade and transport;Domestic service;Professions
Northern Uplands;1890;255,8;48,6;51,2;28,1;2,5;12,4;104,5;1,0;14,9;6,4;21,7;4,8
;1900;253,3;60,4;59,2;34,3;2,5;16,7;108,0;1,2;21,4;7,9;22,8;6,7
;1910;241,2;65,2;73,6;43,7;2,3;20,5;106,5;1,3;26,8;10,2;20,4;9,0
;1920;249,5;78,1;89,8;51,2;2,3;25,3;106,0;1,6;33,9;13,8;20,8;13,1
Western Coast;1890;279,9;14,9;191,2;197,4;7,9;31,2;110,9;0,3;53,9;45,9;73,7;12,2
;1900;278,2;17,3;226,9;248,6;7,8;38,4;116,4;0,4;73,6;58,9;66,6;16,9
;1910;266,6;21,5;280,2;289,1;7,4;49,9;105,1;0,4;93,2;71,6;64,6;23,1
;1920;248,0;23,1;327,6;367,8;7,0;62,0;108,7;0,5;129,8;99,0;64,1;30,3
Lake Provinces;1890;291,6;15,9;106,7;49,2;4,4;14,9;120,9;0,3;31,9;11,0;39,3;6,1
;1900;286,1;17,9;130,1;62,4;4,5;19,7;123,9;0,3;42,9;14,8;41,6;8,6
;1910;281,0;20,4;145,8;74,4;4,1;23,6;115,8;0,4;53,0;17,7;36,9;10,9
;1920;267,3;23,6;176,4;91,4;4,2;30,2;114,0;0,5;69,4;22,9;39,0;16,1
Central Plain;1890;1151,1;17,5;268,4;151,2;12,9;51,3;501,1;0,3;82,7;36,2;118,5;20,3
;1900;1136,8;19,3;342,6;198,0;13,2;68,0;464,0;0,4;109,5;45,7;115,0;29,3
;1910;1090,4;22,9;429,7;237,8;12,8;87,3;480,7;0,5;143,9;57,2;109,5;37,0
;1920;1035,8;26,7;496,2;277,4;12,5;107,0;476,5;0,6;201,9;72,4;104,8;51,3
Capital District;1890;27,1;–;395,4;290,2;18,8;111,4;11,9;–;116,1;62,4;169,9;45,9
;1900;28,0;–;461,2;344,5;17,3;146,0;12,0;–;156,5;82,3;161,9;58,7
;1910;25,8;–;604,9;414,1;16,5;185,9;11,8;–;203,3;101,7;147,9;78,4
;1920;27,5;–;711,2;503,0;16,4;237,1;11,4;–;262,7;127,2;145,1;113,0
Eastern Marches;1890;281,1;133,3;123,3;53,3;3,8;12,7;122,0;2,8;39,4;11,7;34,6;5,1
;1900;282,9;148,4;155,2;59,5;3,5;16,7;114,7;3,1;53,0;14,5;32,9;7,0
;1910;278,1;186,0;183,0;74,2;3,5;20,2;119,3;3,6;68,0;19,1;33,9;9,4
;1920;274,1*;209,9*;232,7*;90,2*;3,5*;26,3*;113,6*;4,4*;90,0*;24,7*;32,9*;12,5*
Southern Delta;1890;320,9;3,0;90,0;111,8;5,0;17,3;128,3;0,1;25,8;26,0;48,3;7,2
;1900;301,8;3,4;107,8;134,2;5,3;23,1;127,6;0,1;34,8;32,7;47,8;9,8
;1910;296,0;3,9;129,7;164,4;4,8;27,6;131,5;0,1;46,2;41,8;42,1;12,6
;1920;304,0;4,5;151,1;210,2;4,9;37,3;121,1;0,1;57,2;55,5;41,9;16,8
Outer Islands;1890;44,5;0,7;4,6;10,0;0,4;1,3;18,9;–;1,3;2,2;3,5;0,5
;1900;42,0;0,8;5,5;12,7;0,4;1,7;17,6;–;1,8;2,8;3,4;0,7
;1910;42,0;0,8;6,7;14,4;0,3;2,0;17,3;–;2,3;3,6;3,3;0,9
;1920;42,2;1,0;8,0;16,8;0,3;2,5;18,1;–;3,0;4,8;3,3;1,2
